// Tells what state a number is in, from its digits alone.
import ./isbn { Isbn }
import ./isbn_standard

const zero = ascii_set("0")

// The first digits of a number, the last of which may have been rounded up, and how many are gone.
pub data Rounded { kept: Text, lost: Int }

pub type Number =
  | intact(digits: Text, book: Isbn)
  | lost_zeros(digits: Text, book: Isbn)
  | bad_check(digits: Text)
  | wrong_prefix(digits: Text)
  | wrong_length(digits: Text)
  | rounded(Rounded)
  | missing

pub fn from_digits(digits: Str, has_hyphen_or_dash: Bool = false) -> Number {
  spec looks_filled_in = (not has_hyphen_or_dash and digits.ends_with("0000"))
    or (not has_hyphen_or_dash and digits.size < 10 and digits.ends_with("000"))
    or (digits.size == 13 and digits.ends_with("0000000"))
  claim (result is :rounded(_)) == looks_filled_in
  claim result.intact_book() == (if looks_filled_in { none } else { isbn.parse(digits) })
  claim result.names_its_book()
  claim (result is :lost_zeros(_, _))
    == (not looks_filled_in and digits.size < 10 and isbn_standard.is_isbn_10(padded(digits)))
  claim result.shown().is_prefix_of(digits.bytes)
  claim match result {
    :rounded(rounded) => rounded.kept.size + rounded.lost == digits.size
      and not rounded.kept.ends_with("0")
      and every at in rounded.kept.size..digits.size { digits[at] == '0' }
    else => result.shown() == digits.bytes
  }

  if not has_telltale_zeros(digits, has_hyphen_or_dash) { return at_face_value(digits) }
  kept = digits.trim_end_chars(zero)
  :rounded(Rounded { kept, lost: digits.size - kept.size })
}

// A spreadsheet that has saved 9.78014E+12 shows it later as 9780140000000, or in its ISBN format
// as 978-0-14-000000-0, and 3.85476E+08 as 385476000. One such number in ten passes its check by
// luck, while few real ones end in so many zeros.
fn has_telltale_zeros(digits: Str, has_hyphen_or_dash: Bool) -> Bool {
  if has_hyphen_or_dash { return digits.size == 13 and digits.ends_with("0000000") }
  digits.ends_with(if digits.size < 10 { "000" } else { "0000" })
}

// Takes any zeros at the end for the number's own.
pub fn at_face_value(digits: Str) -> Number {
  claim result.intact_book() == isbn.parse(digits)
  claim result is not :rounded(_) and result.shown() == digits.bytes and result.names_its_book()
  claim (result is :lost_zeros(_, _))
    == (digits.size < 10 and isbn_standard.is_isbn_10(padded(digits)))

  if isbn.parse(digits) is some(book) { return :intact(digits, book) }
  restored = with_zeros(digits)
  proof isbn_standard.accepts_just_the_valid_numbers(restored)
  if isbn.parse(restored) is some(book) { return :lost_zeros(digits, book) }
  if digits.size == 13 and not isbn.has_book_prefix(digits) { return :wrong_prefix(digits) }
  if digits.size is 10 | 13 { :bad_check(digits) } else { :wrong_length(digits) }
}

// For 9.78014E+12, `shown` is "978014" and `size` is 13.
pub fn from_scientific(shown: Str, size: Size) -> Number {
  claim if shown.size < size {
    result == :rounded(Rounded { kept: shown, lost: size - shown.size })
  }

  // No digit of an accepted number is made up, since those that were shown name the book alone.
  claim if result.intact_book() is some(book) { isbn.parse(shown) == book }
  claim result.names_its_book() and result.shown().is_prefix_of(shown.bytes)

  if shown.size >= size { return from_digits(shown) }
  :rounded(Rounded { kept: shown, lost: size - shown.size })
}

pub fn with_zeros(digits: Str) -> Text {
  claim result.bytes == padded(digits)

  "0".repeat(10 - digits.size) + digits
}

pub spec fn padded(digits: [u8]) -> [u8] { repeated_byte('0', 10 - digits.size) + digits }

// With zeros in front, these digits are a valid old number, and `book` is its new form.
pub spec fn name_with_zeros(digits: [u8], book: Isbn) -> Bool {
  digits.size < 10
    and isbn_standard.is_isbn_10(padded(digits))
    and book[2] == '8'
    and book.bytes[3..12] == padded(digits)[..9]
}

// Whether the book that a number carries, if any, is the one that its digits name.
pub spec fn Number.names_its_book(self) -> Bool {
  match self {
    :intact(digits, book) => isbn.parse(digits) == book
    :lost_zeros(digits, book) => name_with_zeros(digits, book)
    else => true
  }
}

// The digits that a number is known to have.
pub spec fn Number.shown(self) -> [u8] {
  match self {
    :intact(digits, _) | :lost_zeros(digits, _) => digits.bytes
    :bad_check(digits) | :wrong_prefix(digits) | :wrong_length(digits) => digits.bytes
    :rounded(rounded) => rounded.kept.bytes
    :missing => []
  }
}

// Returns the book, if the number needs no repair.
pub fn Number.intact_book(self) -> Isbn? {
  if self is :intact(_, book) { book } else { none }
}

// Returns the digits that were written, with a "?" for each that was rounded away.
pub fn Number.digits(self) -> Text {
  match self {
    :intact(digits, _) | :lost_zeros(digits, _) => digits
    :bad_check(digits) | :wrong_prefix(digits) | :wrong_length(digits) => digits
    :rounded(rounded) => rounded.kept + "?".repeat(rounded.lost)
    :missing => ""
  }
}

// Digits that were rounded away count too.
pub fn Number.has_under_ten_digits(self) -> Bool {
  self is not :intact(_, _) and @digits().size < 10
}

// Returns the book, if any, that zeros in place of the lost digits would name.
pub fn Rounded.book_if_filled(self) -> Isbn? { isbn.parse(with_zeros(@kept + "0".repeat(@lost))) }

// Returns the least and the most that the number can have been. Programs differ in which way they
// round a half, so both ends are included.
pub fn Rounded.bounds(self) -> (Int, Int) {
  claim every value: Int { (result.0 <= value <= result.1) == @is_rounding_of(value) }

  unit = 10.pow(@lost)

  // A number that was all zeros has no digits left.
  middle = (@kept.to_int() else 0) * unit
  (middle - unit / 2, middle + unit / 2)
}

// Whether a value is within half a unit of the last digit that was kept.
pub spec fn Rounded.is_rounding_of(self, value: Int) -> Bool {
  opaque
  unit = 10.power(max(@lost, 0))
  -unit <= 2 * (value - (@kept.to_int() else 0) * unit) <= unit
}

// Whether either form of a book's number would have been rounded to this.
pub spec fn Rounded.fits(self, book: Isbn) -> Bool {
  any value: Int { is_cell_value(value, book) and @is_rounding_of(value) }
}

pub fn Rounded.could_be(self, book: Isbn) -> Bool {
  claim result == @fits(book)

  (least, most) = @bounds()
  cell_values(book).any(value => least <= value <= most)
}

// Returns the numbers that a spreadsheet could take a book's ISBN for. One that ends in X stays
// text.
pub fn cell_values(book: Isbn) -> List<Int> {
  claim every value in result { is_cell_value(value, book) }
  claim every value: Int {
    if is_cell_value(value, book) { result.has(value) }
  }

  [book.to_int(), isbn.ten_digit_form(book)?.to_int()].filter_map(value => value)
}

pub spec fn is_cell_value(value: Int, book: Isbn) -> Bool {
  opaque
  book.to_int() == value or isbn.ten_digit_form(book)?.to_int() == value
}
