// The ISBN standard's own arithmetic, written apart from isbn.stet, and proofs that the two agree.
import ./isbn { Isbn }

spec fn digit(text: [u8], at: Int) -> Int { Int(text[at]) - 48 }

pub spec fn is_isbn_13(text: [u8]) -> Bool {
  text.size == 13
    and text.all(byte => byte.is_digit())
    and text[0] == '9'
    and text[1] == '7'
    and (text[2] == '8' or text[2] == '9')
    and (
      digit(text, 0) + 3 * digit(text, 1) + digit(text, 2) + 3 * digit(text, 3) + digit(text, 4)
        + 3 * digit(text, 5) + digit(text, 6) + 3 * digit(text, 7) + digit(text, 8)
        + 3 * digit(text, 9) + digit(text, 10) + 3 * digit(text, 11) + digit(text, 12)
    ) % 10 == 0
}

pub spec fn is_isbn_10(text: [u8]) -> Bool {
  text.size == 10
    and text[..9].all(byte => byte.is_digit())
    and (text[9].is_digit() or text[9] == 'X')
    and (
      10 * digit(text, 0) + 9 * digit(text, 1) + 8 * digit(text, 2) + 7 * digit(text, 3)
        + 6 * digit(text, 4) + 5 * digit(text, 5) + 4 * digit(text, 6) + 3 * digit(text, 7)
        + 2 * digit(text, 8) + (if text[9] == 'X' { 10 } else { digit(text, 9) })
    ) % 11 == 0
}

pub proof fn accepts_just_the_valid_numbers(text: Str) {
  claim (isbn.parse(text) is not none) == (is_isbn_10(text) or is_isbn_13(text))
}

pub proof fn a_printed_number_is_valid(book: Isbn) {
  spec printed = isbn.printed(book).bytes
  claim printed.size == 14 and printed[3] == '-'
  claim printed[..3] + printed[4..] == book.bytes and is_isbn_13(book)
}

// The old form and the new are one book just when they share their nine middle digits.
pub proof fn both_forms_are_one_book(ten: Str, thirteen: Str) {
  require is_isbn_10(ten) and is_isbn_13(thirteen)
  claim (isbn.parse(ten) == isbn.parse(thirteen))
    == (thirteen[2] == '8' and thirteen.bytes[3..12] == ten.bytes[..9])
}

pub proof fn the_old_form_reads_back(book: Isbn) {
  claim match isbn.ten_digit_form(book) {
    some(ten) => is_isbn_10(ten) and isbn.parse(ten) == book
    none => book[2] == '9'
  }
}

// Thirteen digits with one of them wrong never pass for another book.
pub proof fn a_slip_is_noticed(book: Isbn, slipped: Str, at: Size) {
  require at < 13 and slipped.size == 13
  require every other in 0..13 { (slipped[other] == book[other]) == (other != at) }
  claim isbn.parse(slipped) is none

  // Each place has its own weight in the sum, so they're taken one at a time.
  prove not isbn.is_valid_thirteen(slipped) by { cases at }
}
