// What makes a book number valid, and how its old and new forms are related.

// A book is known by its thirteen-digit number alone, so its two forms can't be told apart later,
// and a number with a wrong check digit can't be kept as a book at all.
pub type Isbn = Text where is_valid_thirteen(it), "must be a valid ISBN-13"

pub fn is_digits(text: Str) -> Bool { text.bytes.all(byte => byte.is_digit()) }

pub fn has_book_prefix(text: Str) -> Bool { text.starts_with("978") or text.starts_with("979") }

pub fn is_valid_thirteen(text: Str) -> Bool {
  text.size == 13
    and is_digits(text)
    and has_book_prefix(text)
    and value(text[12]) == check_digit_of_thirteen(text)
}

pub fn is_valid_ten(text: Str) -> Bool {
  text.size == 10
    and text.bytes[..9].all(byte => byte.is_digit())
    and (text[9].is_digit() or text[9] == 'X')
    and value(text[9]) == check_digit_of_ten(text)
}

// Returns the book that a number names, if it's valid in either form.
pub fn parse(text: Str) -> Isbn? {
  if not is_valid_ten(text) { return Isbn.of(text) }
  body = "978{text[..9]}"
  Isbn.of("{body}{check_digit_of_thirteen(body)}")
}

// Numbers that begin with 979 came after the old form was retired, and so have none.
pub fn ten_digit_form(book: Isbn) -> Text? {
  if not book.starts_with("978") { return none }
  body = book[3..12]
  check = check_digit_of_ten(body)
  if check == 10 { "{body}X" } else { "{body}{check}" }
}

// The hyphen makes a spreadsheet keep the number as text, so that it isn't damaged again.
pub fn printed(book: Isbn) -> Text { "{book[..3]}-{book[3..]}" }

fn value(digit: u8) -> Int {
  if digit == 'X' { 10 } else { Int(digit) - '0' }
}

fn check_digit_of_thirteen(body: Str) -> Int {
  single = value(body[0])
    + value(body[2])
    + value(body[4])
    + value(body[6])
    + value(body[8])
    + value(body[10])
  triple = value(body[1])
    + value(body[3])
    + value(body[5])
    + value(body[7])
    + value(body[9])
    + value(body[11])
  (10 - (single + 3 * triple) % 10) % 10
}

fn check_digit_of_ten(body: Str) -> Int {
  sum = value(body[0])
    + 2 * value(body[1])
    + 3 * value(body[2])
    + 4 * value(body[3])
    + 5 * value(body[4])
    + 6 * value(body[5])
    + 7 * value(body[6])
    + 8 * value(body[7])
    + 9 * value(body[8])
  sum % 11
}
