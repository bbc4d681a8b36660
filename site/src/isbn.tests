test "both forms of a number give the same book" {
  expect parse("0141439513") == "9780141439518"
  expect parse("9780141439518") == "9780141439518"
  expect parse("080442957X") == "9780804429573"
}

test "a number that isn't a valid ISBN is refused" {
  expect parse(each("", "0141439514", "9780141439519", "141439513", "X141439513")) is none

  // This is a valid barcode, but of a pen and not a book.
  expect parse("4006381333931") is none
}

test "only a 978 number has a ten-digit form" {
  expect ten_digit_form("9780141439518") == "0141439513"
  expect ten_digit_form("9780804429573") == "080442957X"
  expect ten_digit_form("9791090636071") is none
}

expect printed("9780141439518") == "978-0141439518"
