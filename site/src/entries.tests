import ./columns { Role }
import ./sheet_helpers { Sheet }

fn outline(text: Str) -> List<Text> {
  read(text).map(entry => "{entry.line} {entry.label.title} [{entry.written}]")
}

test "headings and blank lines are passed over, but a title with no number isn't" {
  text = "Title\tISBN\r\nEmma\t0-14-143958-0\r\n\r\n-----\r\nPersuasion\t\r\n"
  expect outline(text) == ["2 Emma [0-14-143958-0]", "5 Persuasion []"]
  expect outline("") == []
}

test "a barcode, or a worse copy of the same number, isn't a second book" {
  expect outline("Emma\t31234000567891\t0141439580\t9.78014E+12") == ["1 Emma [0141439580]"]
  expect outline("Emma\t141439580\t9780141439587") == ["1 Emma [9780141439587]"]
  expect outline("Emma\t141439580\t9.78014E+12") == ["1 Emma [141439580]"]
}

test "a damaged number that may be another book is kept" {
  expect outline("Emma\t0141439580\t9.78045E+12").size == 2
  expect outline("0141439580, 9.78014E+12, 1234567").size == 3
  expect outline("Emma,12345000,9780141439587").size == 2
  expect outline("Emma\t1234567") == ["1 Emma [1234567]"]
}

test "an entry keeps its id when it moves, but not when it's changed" {
  id = read("Emma\t9.78014E+12")[0].id
  expect read("Persuasion\nEmma\t9.78014E+12")[1].id == id
  expect read(each("Emma\t9.78015E+12", "Persuasion\t9.78014E+12"))[0].id != id
}

test "entries that read the same have different ids" {
  entries = read(each("Poems\t9.78014E+12\nPoems\t9.78014E+12", "9.78E+12 9.78E+12", "Emma\nEmma"))
  expect entries[0].id != entries[1].id
}

test "a rounded number with no title has another id on another list" {
  expect read("9.78014E+12\n0451524934")[0].id != read("9.78014E+12\n0061120081")[0].id
}

type Picks = List<u8> where it.size <= 8

// None of these says which book it is, so two that read the same may be different books.
const vague_lines: List<Text> = [
  "Poems\t9.78014E+12", "Poems\t9780140000000", "Poems", "Plays\t9.78014E+12", "9.78014E+12",
]

test "adding or deleting a line never gives one line another's decision" (picks: Picks) {
  lines = picks.map(pick => vague_lines[Int(pick) % vague_lines.size])
  longer = read(lines.join("\n"))
  for gone in 0..lines.size {
    for at, entry in read((lines[..gone] + lines[gone + 1..]).join("\n")) {
      own = if at < gone { at } else { at + 1 }
      for other, rival in longer { expect other == own or rival.id != entry.id }

      // A titled line only loses its decision when a twin comes or goes.
      if lines[own] != lines[gone] and entry.label.title != "" { expect entry.id == longer[own].id }
    }
  }
}

test "a book whose ISBN was left blank isn't taken for a heading" {
  expect outline(each("Emma\tISBN:", "Emma - ISBN ?", "Emma | Austen | ISBN-13: ")) == ["1 Emma []"]
}

test "a line with a book's title has an entry, whatever stands in for its number" (picks: Picks) {
  blanks = ["", "?", "n/a", "Jane Austen", "Book", "ISBN", "ISBN:", "isbn ?", "ISBN-10:", "ISBN 13"]
  cells = picks.map(pick => blanks[Int(pick) % blanks.size])
  for at in 0..=cells.size {
    for divider in ["\t", ",", ";", " | ", " - "] {
      line = (cells[..at] + ["Emma"] + cells[at..]).join(divider)
      expect read(line).map(entry => entry.number) == [:missing]
    }
  }
}

test "an ISBN with a slip in its 978 isn't passed over as a barcode" {
  expect outline("Emma\t9870141439587\t100200300")
    == ["1 Emma [9870141439587]", "1 Emma [100200300]"]
  expect outline("Circe 0316556343 or Emma 780141439587").size == 2
}

test "thirteen digits with any one slip have an entry, even beside another number" (serial: u32) {
  body = "{each("978", "979")}{(Int(serial) % 1_000_000_000).zero_pad(9)}"
  book = List.filled_by(10, check => "{body}{check}").filter(isbn.is_valid_thirteen)[0]
  digit = serial % 10
  for at in 0..12 {
    (before, here, next, after) =
      (book[..at], book[at..at + 1], book[at + 1..at + 2], book[at + 2..])
    for slip in ["{next}{here}", "{digit}{next}", "{next}", "{digit}{here}{next}"] {
      written = "{before}{slip}{after}"
      expect read("Emma\t100200300\t{written}").any(entry => entry.written == written)
    }
  }
}

test "a shop's or a library's barcode is still passed over" {
  barcode = each("4006381333931", "9771234567003", "036000291452", "39780001234568", "12345678")
  expect outline("Emma\t{barcode}\t0141439580") == ["1 Emma [0141439580]"]
}

fn bytes_kept(text: Str) -> Int {
  read(text).sum(entry => entry.id.size + entry.label.in_full().size + entry.label.words.size)
}

test "twice the books take about twice the room, however they're laid out" {
  book = each("9780141439587", "9.78014E+12", "Emma 141439580", "Emma,Austen,0141439580")
  item = book + each("\n", ", ", "\t", ";", " ")
  expect bytes_kept(item.repeat(400)) < 3 * bytes_kept(item.repeat(200))
}

fn outline_by_columns(text: Str, source: Source = :reading_list) -> List<Text> {
  read(text, source, columns.heading_of(text))
    .map(entry => "{entry.line} {entry.label.in_full()} [{entry.written}]")
}

test "a row with no number has an entry, unless all that isn't ignored is blank" {
  text = "Month,Title,Notes,ISBN\nMay,Emma,,\nJune,,ask,\nJuly,,,?\n0141439580,, ,\"\"\n,,,"
  expect outline_by_columns(text) == ["2 Emma []", "3 ask []", "4  []"]
}

test "among a titled row's ISBN cells, barcodes, worse copies and a record's id are passed over" {
  text = "Title,ISBN,ISBN13\nEmma,31234000567891,0141439580\nEmma,141439580,9.78014E+12"
  expect outline_by_columns(text) == ["2 Emma [0141439580]", "3 Emma [141439580]"]

  with_id = "Title,ISBN,ISBN13\nEmma,61120081,9780141439587\n,61120081,9780141439587"
  expect outline_by_columns(with_id).size == 4
  expect outline_by_columns(with_id, :holdings)
    == ["2 Emma [9780141439587]", "3  [61120081]", "3  [9780141439587]"]
}

test "the lines above a heading, and those that don't fit it, are read as if it weren't there" {
  line = each("Austen,Emma,0141439580,4155550105", "Club 2027", "Emma\t141439580", "ISBN")
  by_columns = outline_by_columns("{line}\nAuthor,Title,ISBN\n{line}")
  expect by_columns == outline_by_columns("{line}\n\n{line}")
  expect outline_by_columns("Austen,Emma,0141439580\nAuthor,Title,ISBN")
    == ["1 Austen · Emma [0141439580]"]
}

test "a row with over fifty numbers in its ISBN cells is a list" {
  text = "Title\tISBN\nEmma\t{"0141439580 hbk ".repeat(51)}"
  expect outline_by_columns(text) == List.filled(51, Text("2  [0141439580]"))
}

test "a number that's still read has the id that its decision was saved under" {
  (text, id) = each(
    ("Title,ISBN\nEmma,141439580", "Emma,141439580\n141439580\n1"),
    ("Title,ISBN\nEmma,\nEmma,", "Emma,\n2 alike\n1"),
    ("Author,Title,ISBN\nAusten,,9.78014E+12", "Austen,,9.78014E+12\n9.78014E+12\n1"),
    ("Id,Title,ISBN\n141439580,Emma,141439580", "141439580,Emma,141439580\n141439580\n2"),
    ("ISBN,Shelf\n141439580,0", "141439580,0\n141439580,0\n1"),
  )
  expect read(text, heading: columns.heading_of(text))[0].id == id
}

test "under any choices, an id belongs to the same number in the same place" (
  one: Sheet,
  roles: (Role, Role, Role, Role),
) {
  text = one.text()
  by_columns = read(text, heading: one.heading())
  for entry in by_columns {
    for former in read(text) {
      expect (entry.id == former.id) == (place_of(entry) == place_of(former))
    }

    for other in read(text, heading: Sheet { ..one, roles }.heading()) {
      expect entry.id != other.id or place_of(entry) == place_of(other)
    }
  }
}

test "switching a column between Note and Ignore changes no number and no id" (drawn: Sheet) {
  column = each(0..4)
  var heading = drawn.heading()
  heading.columns = columns.choose(heading.columns, column, :note)
  noted = read(drawn.text(), heading: heading)
  heading.columns = columns.choose(heading.columns, column, :ignore)
  ignored = read(drawn.text(), heading: heading)

  // Only a row that has nothing else to say loses its entry.
  kept = noted.filter(
    entry => entry.number is not :missing or ignored.any(other => other.line == entry.line)
  )
  expect kept.map(entry => (entry.id, place_of(entry)))
    == ignored.map(entry => (entry.id, place_of(entry)))
}

test "deleting a row never gives another its decision, unless they have the same digits" (
  drawn: Sheet,
) {
  rows = drawn.cells()
  longer = read(drawn.text(), heading: drawn.heading())
  for gone in 0..rows.size {
    for entry in read(drawn.text_of(rows[..gone] + rows[gone + 1..]), heading: drawn.heading()) {
      own = if entry.line < gone + 2 { entry.line } else { entry.line + 1 }
      for rival in longer {
        expect rival.id != entry.id
          or rival.line == own
          or entry.number is not :rounded(_) | :missing
        expect rival.id != entry.id or rival.number == entry.number
      }
    }
  }
}

const words: List<Text> = ["Eats", "Shoots", " Leaves", "5", "20,000", "5\" Tall", "雪国", ""]

type Words = List<u8> where it.size <= 3

fn quoted_cell(first: Str, picks: Words) -> Text {
  said = [Text(first)] + picks.map(pick => words[Int(pick) % words.size])
  `"` + said.join(",").replace(`"`, `""`) + `"`
}

test "quoted cells give the title and notes that they would under a heading" (
  title: Words,
  note: Words,
) {
  source: Source = each(:reading_list, :holdings)
  number = each("9781592400874", `"9781592400874"`, `="9781592400874"`, `"9,781,592,400,874"`, "")
  for divider in [",", ";", "\t"] {
    for at in 0..4 {
      var cells: List<Text> = [quoted_cell("Emma", title), "Truss", quoted_cell("Shelf", note)]
      var names: List<Text> = ["Title", "Author", "Notes"]
      cells.insert(at, number)
      names.insert(at, "ISBN")
      line = cells.join(divider)
      headed = "{names.join(divider)}\n{line}"
      expect read(line, source).map(entry => (entry.label.title, entry.label.details))
        == read(headed, source, columns.heading_of(headed))
          .map(entry => (entry.label.title, entry.label.details))
    }
  }
}
