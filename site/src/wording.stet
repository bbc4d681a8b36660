// Cleans the words of a cell, to be shown or to be compared.
import unicode

// Each of these parts a title from what follows it, as in "Night / Elie Wiesel".
pub const spaced_marks: List<Text> = [" / ", " - ", " – ", " — "]

// Returns those of the pieces around a number that say something, tidied.
pub fn tidy_pieces(pieces: [Text]) -> List<Text> {
  pieces.map(piece => tidy(piece)).filter(piece => has_words(piece))
}

// Takes off the quotes, the brackets and the word "ISBN" that stood next to a number.
fn tidy(cell: Str) -> Text {
  var text = unicode.trim_where(cell, c => is_margin(c))
  for tag in ["isbn-13", "isbn-10", "isbn13", "isbn10", "isbn"] {
    if text.last_bytes(tag.size).equals_no_case_ascii(tag) { text = text[..text.size - tag.size] }
  }

  text = text.trim_suffix("(").trim_suffix("[").trim_prefix(")").trim_prefix("]")
  unicode.trim_where(text, c => is_margin(c)).replace(`""`, `"`)
}

fn is_margin(c: Char) -> Bool {
  c is ' ' | '"' | '=' | ',' | ';' | ':' | '|' | '-' | '*' | '/' | '•' | '–' | '—' | '\u{a0}' | '\r'
    or unicode.is_default_ignorable(c)
}

fn has_words(text: Str) -> Bool { text.char_list().any(is_in_word) }

fn is_in_word(c: Char) -> Bool { unicode.is_letter(c) or unicode.is_digit(c) }

// Returns the words in lower case, without their accents or apostrophes.
pub fn plain_words(text: Str) -> List<Text> {
  var plain = ""
  for c in unicode.nfkd(unicode.lower(text)).chars {
    if is_in_word(c) {
      plain.push_char(c)
    } else if c is not '\'' | '’' and unicode.mark_category(c) is none {
      plain.push(' ')
    }
  }

  plain.words().list().map(word => Text(word))
}
