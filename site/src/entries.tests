import ./book_helpers { book_numbered }

fn outline(text: Str) -> List<Text> {
  read(text).map(entry => "{entry.line} {entry.label.title} [{entry.written}]")
}

test "headings and blank lines are passed over, but a title with no number isn't" {
  text = "Title\tISBN\r\nEmma\t0-14-143958-0\r\n\r\n-----\r\nPersuasion\t\r\n"
  expect outline(text) == ["2 Emma [0-14-143958-0]", "5 Persuasion []"]
  expect outline("") == []
}

test "a barcode, or a worse copy of the same number, isn't a second book" {
  expect outline("Emma\t31234000567891\t0141439580\t9.78014E+12") == ["1 Emma [0141439580]"]
  expect outline("Emma\t141439580\t9780141439587") == ["1 Emma [9780141439587]"]
  expect outline("Emma\t141439580\t9.78014E+12") == ["1 Emma [141439580]"]
}

test "a damaged number that may be another book is kept" {
  expect outline("Emma\t0141439580\t9.78045E+12").size == 2
  expect outline("0141439580, 9.78014E+12, 1234567").size == 3
  expect outline("Emma,12345000,9780141439587").size == 2
  expect outline("Emma\t1234567") == ["1 Emma [1234567]"]
}

type Picks = List<u8> where it.size <= 8

test "a book whose ISBN was left blank isn't taken for a heading" {
  expect outline(each("Emma\tISBN:", "Emma - ISBN ?", "Emma | Austen | ISBN-13: ")) == ["1 Emma []"]
}

test "a line with a book's title has an entry, whatever stands in for its number" (picks: Picks) {
  blanks = ["", "?", "n/a", "Jane Austen", "Book", "ISBN", "ISBN:", "isbn ?", "ISBN-10:", "ISBN 13"]
  cells = picks.map(pick => blanks[Int(pick) % blanks.size])
  for at in 0..=cells.size {
    for divider in ["\t", ",", ";", " | ", " - "] {
      line = (cells[..at] + ["Emma"] + cells[at..]).join(divider)
      expect read(line).map(entry => entry.number) == [:missing]
    }
  }
}

test "an ISBN with a slip in its 978 isn't passed over as a barcode" {
  expect outline("Emma\t9870141439587\t100200300")
    == ["1 Emma [9870141439587]", "1 Emma [100200300]"]
  expect outline("Circe 0316556343 or Emma 780141439587").size == 2
}

test "thirteen digits with any one slip have an entry, even beside another number" (serial: u32) {
  book = book_numbered(Int(serial) % 1_000_000_000, prefix: each("978", "979"))
  digit = serial % 10
  for at in 0..12 {
    (before, here, next, after) =
      (book[..at], book[at..at + 1], book[at + 1..at + 2], book[at + 2..])
    for slip in ["{next}{here}", "{digit}{next}", "{next}", "{digit}{here}{next}"] {
      written = "{before}{slip}{after}"
      expect read("Emma\t100200300\t{written}").any(entry => entry.written == written)
    }
  }
}

test "a shop's or a library's barcode is still passed over" {
  barcode = each("4006381333931", "9771234567003", "036000291452", "39780001234568", "12345678")
  expect outline("Emma\t{barcode}\t0141439580") == ["1 Emma [0141439580]"]
}

fn bytes_kept(text: Str) -> Int {
  read(text).sum(entry => entry.id.size + entry.label.in_full().size + entry.label.words.size)
}

test "twice the books take about twice the room, however they're laid out" {
  book = each("9780141439587", "9.78014E+12", "Emma 141439580", "Emma,Austen,0141439580")
  item = book + each("\n", ", ", "\t", ";", " ")
  expect bytes_kept(item.repeat(400)) < 3 * bytes_kept(item.repeat(200))
}

fn outline_by_columns(text: Str, source: Source = :reading_list) -> List<Text> {
  read(text, source, columns.heading_of(text))
    .map(entry => "{entry.line} {entry.label.in_full()} [{entry.written}]")
}

test "a row with no number has an entry, unless all that isn't ignored is blank" {
  text = "Month,Title,Notes,ISBN\nMay,Emma,,\nJune,,ask,\nJuly,,,?\n0141439580,, ,\"\"\n,,,"
  expect outline_by_columns(text) == ["2 Emma []", "3 ask []", "4  []"]
}

test "among a titled row's ISBN cells, barcodes, worse copies and a record's id are passed over" {
  text = "Title,ISBN,ISBN13\nEmma,31234000567891,0141439580\nEmma,141439580,9.78014E+12"
  expect outline_by_columns(text) == ["2 Emma [0141439580]", "3 Emma [141439580]"]

  with_id = "Title,ISBN,ISBN13\nEmma,61120081,9780141439587\n,61120081,9780141439587"
  expect outline_by_columns(with_id).size == 4
  expect outline_by_columns(with_id, :holdings)
    == ["2 Emma [9780141439587]", "3  [61120081]", "3  [9780141439587]"]
}

test "the lines above a heading, and those that don't fit it, are read as if it weren't there" {
  line = each("Austen,Emma,0141439580,4155550105", "Club 2027", "Emma\t141439580", "ISBN")
  by_columns = outline_by_columns("{line}\nAuthor,Title,ISBN\n{line}")
  expect by_columns == outline_by_columns("{line}\n\n{line}")
  expect outline_by_columns("Austen,Emma,0141439580\nAuthor,Title,ISBN")
    == ["1 Austen · Emma [0141439580]"]
}

test "a row with over fifty numbers in its ISBN cells is a list" {
  text = "Title\tISBN\nEmma\t{"0141439580 hbk ".repeat(51)}"
  expect outline_by_columns(text) == List.filled(51, Text("2  [0141439580]"))
}
