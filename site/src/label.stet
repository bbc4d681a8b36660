// Reads a book's title from the words around its number, and compares titles.
import unicode
import ./cells { closing_quote }
import ./shelf_mark

const digit = ascii_set("0123456789")
const space = ascii_set(" ")
const spaced_marks: List<Text> = [" / ", " - ", " – ", " — "]
const dividers: List<Text> = ["|", ";"] + spaced_marks
const cell_edges: List<Text> = [",", "\t"] + dividers
const small_words: List<Text> = ["a", "an", "and", "by", "of", "the"]

// Unicode keeps this code for a program's own use. It stands in for a comma that divides nothing.
const quoted_comma = "\u{ffff}"

const isbn_columns: List<Text> = ["isbn", "isbn10", "isbn13"]
const other_columns: List<Text> = ["title", "book", "booktitle", "name", "author", "shelf", "notes"]

// `details` is whatever else the line says, such as an author or a shelf mark.
pub data Label { title: Text, details: Text, title_words: List<Text>, words: List<Text> }

// `parts` are the pieces of a line that are left when its numbers are cut out.
pub fn read(parts: [Str]) -> Label {
  has_tabs = parts.any(part => part.has('\t'))
  pieces = hide_quoted_commas(parts)
    .flat_map(part => if has_tabs { split_at_tabs(part) } else { split_prose(part) })
  var cells = with_words(pieces).map(cell => cell.replace(quoted_comma, ","))

  if not cells.is_empty() and is_row_number(cells[0]) { _ = cells.remove(0) }

  title = without_row_number(cells.first() else "")
  labeled(title, cells[min(1, cells.size)..], title)
}

// Under a heading, the title and the notes are known, and are kept whole.
pub fn of_row(title: Str, notes: [Text]) -> Label {
  claim result.title == title and result.details == notes.join(" · ")

  // A library's title goes on to the author, as in "Night / Elie Wiesel".
  var own_title = title
  for mark in spaced_marks { own_title = own_title.cut_text(mark).0 }
  labeled(title, notes, own_title)
}

fn labeled(title: Str, notes: [Text], own_title: Str) -> Label {
  details = notes.join(" · ")

  // One list often has a subtitle or a series that the other leaves out.
  main_title = own_title.cut(':').0.cut('(').0
  Label {
    title,
    details,
    title_words: key_words(main_title),
    words: key_words("{title} {details}"),
  }
}

// Returns those of the pieces around a number that say something, tidied.
pub fn with_words(pieces: [Text]) -> List<Text> {
  pieces.map(piece => tidy(piece)).filter(piece => has_words(piece))
}

pub fn Label.in_full(self) -> Text {
  if @title.is_empty() or @details.is_empty() { @title + @details } else { "{@title} · {@details}" }
}

// Each title has to be found on the other's line, so that "Dune" isn't taken for "Dune Messiah",
// while it doesn't matter whether the author has a column to herself.
pub fn Label.agrees_with(self, other: Label) -> Bool {
  not @title_words.is_empty()
    and not other.title_words.is_empty()
    and @title_words.all(word => other.words.has(word))
    and other.title_words.all(word => @words.has(word))
}

// A line that has no title neither agrees nor differs.
pub fn Label.differs_from(self, other: Label) -> Bool {
  not @title.is_empty() and not other.title.is_empty() and not @agrees_with(other)
}

// Whether a line names a spreadsheet's columns. One name isn't enough, as "Emma - ISBN ?" shows.
pub fn is_heading(line: Str) -> Bool {
  names = split_prose(line).map(cell => column_name(cell)).filter(name => name != "")
  (has_title, has_isbn) = (names.has("title"), names.any(name => isbn_columns.has(name)))
  are_all_known = names.all(name => isbn_columns.has(name) or other_columns.has(name))
  (has_title and has_isbn) or ((has_title or has_isbn) and are_all_known)
}

// Returns a column's name without its case, spaces or punctuation.
pub fn column_name(cell: Str) -> Text { words_of(cell).join("") }

// A quoted cell that has a number may be a whole row, so its commas are left to divide it.
fn hide_quoted_commas(parts: [Str]) -> List<Text> {
  // A line has no line breaks of its own, so they can show where its numbers were.
  line = parts.join("\n")
  var hidden = "", from: Size = 0
  while line.bytes[from..].find('"') is some(offset) {
    start = from + offset
    end = end_of_quoted_cell(line, start) else start + 1
    cell = line[start..end]
    hidden += line[from..start]
    hidden += if cell.has('\n') { Text(cell) } else { cell.replace(",", quoted_comma) }
    from = end
  }

  (hidden + line[from..]).split_text("\n").map(part => Text(part))
}

// A number ends a cell too, but a quote that touches one is its own, as in ="9780141439587".
fn end_of_quoted_cell(line: Str, opening: Size) -> Size? {
  before = line[..opening]
  opens_cell = before.is_blank()
    or before.ends_with("\n ")
    or cell_edges.any(
      edge => before.ends_with(edge) or before.trim_end_chars(space).ends_with(edge)
    )
  if not opens_cell { return none }

  end = 1 + try closing_quote(line, opening)
  after = line[end..]
  closes_cell = after.is_blank()
    or after.starts_with(" \n")
    or cell_edges.any(
      edge => after.starts_with(edge) or after.trim_start_chars(space).starts_with(edge)
    )
  if closes_cell { end } else { none }
}

fn split_at_tabs(text: Str) -> List<Text> { text.split_text("\t").map(cell => Text(cell)) }

// A comma with a space after it belongs to a title, and so does the one in "20,000". Any other
// divides the cells of a CSV file.
fn split_prose(text: Str) -> List<Text> {
  var marked = ""
  for index, piece in text.split_text(",") {
    if index > 0 {
      marked += if piece.starts_with(" ") or is_thousands(marked, piece) { "," } else { "\t" }
    }

    marked += piece
  }

  for divider in dividers { marked = marked.replace(divider, "\t") }
  split_at_tabs(marked)
}

// Thousands are just "000", after one to three digits. Neither side may be a shelf mark, though the
// "000.00" of "$1,000.00" ends a price.
fn is_thousands(before: Str, piece: Str) -> Bool {
  if not piece.starts_with("000") or piece.bytes.skip(0, digit) > 3 { return false }
  group = before.trim_end_chars(digit).size
  if not (1 <= before.size - group <= 3) { return false }
  if group >= 4 and shelf_mark.end_of(before, group - 4) is not none { return false }
  end = shelf_mark.end_of(piece, 0) else return true
  shelf_mark.may_end_a_number(piece[..end])
}

// Takes off the quotes, the brackets and the word "ISBN" that stood next to a number.
fn tidy(cell: Str) -> Text {
  var text = unicode.trim_where(cell, c => is_margin(c))
  for tag in ["isbn-13", "isbn-10", "isbn13", "isbn10", "isbn"] {
    if text.last_bytes(tag.size).equals_no_case_ascii(tag) { text = text[..text.size - tag.size] }
  }

  text = text.trim_suffix("(").trim_suffix("[").trim_prefix(")").trim_prefix("]")
  unicode.trim_where(text, c => is_margin(c)).replace(`""`, `"`)
}

fn is_margin(c: Char) -> Bool {
  c is ' ' | '"' | '=' | ',' | ';' | ':' | '|' | '-' | '*' | '/' | '•' | '–' | '—' | '\u{a0}' | '\r'
    or unicode.is_default_ignorable(c)
}

fn is_row_number(text: Str) -> Bool {
  text.size <= 3 and text.trim_suffix(".").trim_suffix(")").to_int() is not none
}

// "3. Emma" is the third book on a list, but "3 Men in a Boat" is a title.
fn without_row_number(title: Str) -> Str {
  (first, some(rest)) = title.cut(' ') else return title
  if is_row_number(first) and first.to_int() is none { rest.trim() } else { title }
}

fn has_words(text: Str) -> Bool { text.char_list().any(is_in_word) }

fn is_in_word(c: Char) -> Bool { unicode.is_letter(c) or unicode.is_digit(c) }

fn key_words(text: Str) -> List<Text> { words_of(text).filter(word => not small_words.has(word)) }

// Returns the words in lower case, without their accents or apostrophes.
fn words_of(text: Str) -> List<Text> {
  var plain = ""
  for c in unicode.nfkd(unicode.lower(text)).chars {
    if is_in_word(c) {
      plain.push_char(c)
    } else if c is not '\'' | '’' and unicode.mark_category(c) is none {
      plain.push(' ')
    }
  }

  plain.words().list().map(word => Text(word))
}
