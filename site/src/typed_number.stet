// Reads the one number that the reader typed on a card, from the book itself.
import ./number { Number }
import ./scan
import ./spelling { has_any, hyphens_and_dashes }

// No spreadsheet gave this number its hyphens, so with them it may end in any number of zeros.
pub fn read(text: Str) -> Number {
  [found] = scan.numbers_in(text) else return :missing
  written = text[found.start..found.end]
  if found.number is :rounded(_) and has_any(written, hyphens_and_dashes) {
    number.at_face_value(Text.from_chars(written.char_list().filter(c => c.is_digit())))
  } else {
    found.number
  }
}
