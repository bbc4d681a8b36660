// Tells what state a number is in, from its digits alone.
import ./isbn { Isbn }

// A spreadsheet that has saved 9.78014E+12 shows it later as 9780140000000, and one such number in
// ten passes its check by luck. Only about one real number in 10,000 ends in this many zeros.
const telltale_zeros = "0000"

const zero = ascii_set("0")

// The first digits of a number, the last of which may have been rounded up, and how many are gone.
pub data Rounded { kept: Text, lost: Int }

pub type Number =
  | intact(digits: Text, book: Isbn)
  | lost_zeros(digits: Text, book: Isbn)
  | bad_check(digits: Text)
  | wrong_prefix(digits: Text)
  | wrong_length(digits: Text)
  | rounded(Rounded)
  | missing

// A spreadsheet leaves a number with hyphens alone, so any zeros at the end of one are its own.
pub fn from_digits(digits: Str, has_hyphens: Bool = false) -> Number {
  spec looks_filled_in = not has_hyphens and digits.ends_with("0000")
  claim (result is :rounded(_)) == looks_filled_in
  claim result.intact_book() == (if looks_filled_in { none } else { isbn.parse(digits) })

  if not has_hyphens and digits.ends_with(telltale_zeros) {
    kept = digits.trim_end_chars(zero)
    return :rounded(Rounded { kept, lost: digits.size - kept.size })
  }

  if isbn.parse(digits) is some(book) { return :intact(digits, book) }
  if isbn.parse(digits.pad_start(10, '0')) is some(book) { return :lost_zeros(digits, book) }
  if digits.size == 13 and not isbn.has_book_prefix(digits) { return :wrong_prefix(digits) }
  if digits.size is 10 | 13 { :bad_check(digits) } else { :wrong_length(digits) }
}

// For 9.78014E+12, `shown` is "978014" and `size` is 13.
pub fn from_scientific(shown: Str, size: Size) -> Number {
  claim if shown.size < size {
    result == :rounded(Rounded { kept: shown, lost: size - shown.size })
  }

  // No digit of an accepted number is made up, since those that were shown name the book alone.
  claim if result.intact_book() is some(book) { isbn.parse(shown) == book }

  if shown.size >= size { return from_digits(shown) }
  :rounded(Rounded { kept: shown, lost: size - shown.size })
}

// Returns the book, if the number needs no repair.
pub fn Number.intact_book(self) -> Isbn? {
  if self is :intact(_, book) { book } else { none }
}

// Returns the digits that were written, with a "?" for each that was rounded away.
pub fn Number.digits(self) -> Text {
  match self {
    :intact(digits, _) | :lost_zeros(digits, _) => digits
    :bad_check(digits) | :wrong_prefix(digits) | :wrong_length(digits) => digits
    :rounded(rounded) => rounded.kept + "?".repeat(rounded.lost)
    :missing => ""
  }
}

// Returns the least and the most that the number can have been. Programs differ in which way they
// round a half, so both ends are included.
pub fn Rounded.bounds(self) -> (Int, Int) {
  unit = 10.pow(@lost)

  // A number that was all zeros has no digits left.
  middle = (@kept.to_int() else 0) * unit
  (middle - unit / 2, middle + unit / 2)
}

// Whether either form of a book's number would have been rounded to this.
pub fn Rounded.could_be(self, book: Isbn) -> Bool {
  (least, most) = @bounds()
  cell_values(book).any(value => least <= value <= most)
}

// Returns the numbers that a spreadsheet could take a book's ISBN for. One that ends in X stays
// text.
pub fn cell_values(book: Isbn) -> List<Int> {
  [book.to_int(), isbn.ten_digit_form(book)?.to_int()].filter_map(value => value)
}
