// What it means for a piece of text to spell a number. The scanner is proved against this.
import ./number { Number }

// Word processors and web pages bring their own hyphens and spaces. Any ISBN may have one of these
// between two of its groups.
pub const hyphens: List<Text> = ["-", "\u{2010}", "\u{2011}", "\u{2012}", "\u{2013}", "\u{2212}"]
pub const plain_spaces: List<Text> = [" ", "\u{a0}", "\u{2009}", "\u{202f}"]

// Among thirteen digits that begin with 978 or 979, there may be any run of these wider sets.
pub const hyphens_and_dashes: List<Text> = hyphens + [
  "\u{ad}",
  "\u{2014}",
  "\u{2015}",
  "\u{2043}",
  "\u{2e3a}",
  "\u{2e3b}",
  "\u{fe58}",
  "\u{fe63}",
  "\u{ff0d}",
]

pub const all_spaces: List<Text> = plain_spaces + [
  "\u{2000}", "\u{2001}", "\u{2002}", "\u{2003}", "\u{2004}", "\u{2005}", "\u{2006}", "\u{2007}",
  "\u{2008}", "\u{200a}", "\u{200b}", "\u{205f}", "\u{3000}",
]

pub const gaps: List<Text> = all_spaces + hyphens_and_dashes

pub const exponents: List<Text> = ["E", "e", "E+", "e+", "E-", "e-"]

pub fn has_any(text: Str, marks: [Text]) -> Bool { marks.any(mark => text.contains(mark)) }

// After a space, an exponent needs its plus sign, since "E45" may be a shelf.
pub fn begins_with_exponent(text: [u8]) -> Bool {
  exponents.any(mark => has_digit_after(text, mark))
    or plain_spaces.any(
      space => has_digit_after(text, "{space}E+") or has_digit_after(text, "{space}e+")
    )
}

fn has_digit_after(text: [u8], mark: Str) -> Bool {
  text.strip_prefix(mark)?.first()?.is_digit() == true
}

// The number's digits are the text's own, from its first, and no cell ends among them. The text may
// go on to an exponent, an empty fraction or the zeros that a spreadsheet filled in.
pub spec fn spells(written: [u8], number: Number) -> Bool {
  number.shown().is_prefix_of(digits_of(written))
    and not written.any(always_ends_cell)
    and number.names_its_book()
}

pub spec fn digits_of(text: [u8]) -> [u8] {
  text
    .filter(byte => byte is '0'..='9' | 'X' | 'x')
    .map(byte => if byte == 'x' { 'X' } else { byte })
}

// A comma only sometimes does.
pub spec fn always_ends_cell(byte: u8) -> Bool { byte is '\t' | ';' | '|' | '"' | '\n' | '\r' }
