// Makes valid numbers for the tests.
import ./isbn { Isbn }

// Returns the book whose nine middle digits are `serial`.
pub fn book_numbered(serial: Int, prefix: Str = "978") -> Isbn {
  body = "{prefix}{serial.zero_pad(9)}"
  List.filled_by(10, check => "{body}{check}").filter_map(text => Isbn.of(text))[0]
}
