import ./catalog { Catalog }
import ./entries
import ./exports
import ./guesses
import ./listing
import ./lists { Decisions }
import ./near_misses
import ./sheet_helpers { Sheet }
import ./zeros

fn outline(text: Str) -> List<Text> {
  heading = columns.heading_of(text)
  lines = text.lines()
  List.filled_by(lines.size, at => match read_line(lines[at], at + 1, heading) {
    :free => "free"
    :passed_over => "passed over"
    :row(row) => {
      numbers = row.numbers.map(found => lines[at][found.start..found.end])
      "{row.title} [{numbers.join(" ")}] {row.notes.join(" · ")}"
    }
  })
}

test "only a later line with as many cells as the heading is a row" {
  text = "Emma,1\nTitle,ISBN\nEmma,\n \nTITLE, \"isbn\"\nEmma\nEmma,,\nTitle,?"
  expect outline(text) == [
    "free", "passed over", "Emma [] ", "passed over", "passed over", "free", "free", "Title [] ",
  ]
  expect misfits(text, columns.heading_of(text) else panic("it has one")) == [6, 7]
  expect outline("Emma,1\n\nEmma,") == ["free", "free", "free"]
}

test "numbers come from the ISBN cells, whose other words are notes in their place" {
  heading = "Author,ISBN,Phone,Title,ISBN13,Notes,Shelf"
  row = `Brontë,"=""0141439556""",4155550105,"$1,000,000",ISBN 9780141439556 (hbk.),,0316556343`
  expect outline("{heading}\n{row}")[1]
    == "$1,000,000 [0141439556 9780141439556] Brontë · (hbk.) · 0316556343"
}

test "a comma in an ISBN cell is read as it is without a heading" {
  (divider, cell) = each(
    ("\t", "141,439,580 (pbk.)"),
    ("\t", "9,78014E+12"),
    (";", "141,439,580 (pbk.)"),
    (";", "1,4144E+08"),
    (",", `"9,780,141,439,518"`),
    (",", `"0141439580,0316556343"`),
  )
  line = "Emma{divider}{cell}"
  :row(row) = read_line(line, 2, columns.heading_of("Title{divider}ISBN")) else panic("it fits")
  expect row.numbers == scan.numbers_in(line)
}

test "a number never reaches from one ISBN cell into the next" {
  expect outline("ISBN,Notes\n141439580,0")[1] == " [141439580] 0"
  expect outline("ISBN10,ISBN13\n9,78014E+12")[1] == " [78014E+12] 9"
}

// Returns every guess and warning, and the exports once each first guess is approved.
fn outcome(reading: Sheet, rows: [List<Text>], holdings: Sheet, held: [List<Text>]) -> List<Text> {
  catalog = Catalog(holdings.text_of(held), holdings.heading())
  listed = entries.read(reading.text_of(rows), heading: reading.heading())
  var said = List<Text>(), decisions: Decisions = Map()
  for entry in listed {
    offered = guesses.for_entry(entry, catalog)
    said.push("{entry.line} {entry.label.in_full()} {offered.map(guess => guess.digits).join(" ")}")
    if offered.first() is some(best) { decisions[entry.id] = :approved(best.book) }
  }

  for miss in near_misses.find(listed, Map(), catalog) { said.push("near {miss.named[0].line}") }
  sorted = lists.sort(listed, decisions, catalog)
  for books in [sorted.borrow, sorted.request] {
    said.push(exports.as_text(listing.rows(books, decisions, catalog)))
    said.push(exports.as_csv(listing.rows(books, decisions, catalog)))
  }

  said
}

fn without_ignored(drawn: Sheet) -> List<List<Text>> {
  drawn.cells()
    .map(row => List.filled_by(4, at => if drawn.role(at) is :ignore { "" } else { row[at] }))
}

test "emptying the ignored cells of both lists changes no guess, warning or export" (
  reading: Sheet,
  holdings: Sheet,
) {
  expect outcome(reading, reading.cells(), holdings, holdings.cells())
    == outcome(reading, without_ignored(reading), holdings, without_ignored(holdings))
}

test "a row's numbers are those of its ISBN cells alone, and zeros go back only there" (
  drawn: Sheet,
) {
  source: entries.Source = each(:reading_list, :holdings)
  rows = drawn.cells()
  for entry in entries.read(drawn.text(), source, drawn.heading()) {
    expect entry.number is :missing or any at in 0..4 {
      drawn.role(at) is :isbn and rows[entry.line - 2][at].contains(entry.written)
    }
  }

  heading = drawn.heading()
  for index, line in zeros.restore(drawn.text(), heading).lines()[1..] {
    spans = cells.split(line, heading.divider)
    expect spans.size == 4
    for at, span in spans {
      expect drawn.role(at) is :isbn or line[span.start..span.end] == rows[index][at]
    }
  }
}

test "a row's title is its Title cell, and its notes are its Note cells in order" (drawn: Sheet) {
  var heading = drawn.heading()
  for at in 0..4 {
    if drawn.role(at) is :isbn {
      heading.columns = columns.choose(heading.columns, at, :ignore)
    }
  }

  var expected = List<(Text, Text)>()
  for row in drawn.cells() {
    var title = "", notes = List<Text>()
    for at, cell in row {
      if drawn.role(at) is :title { title = cells.text(cell) }
      if drawn.role(at) is :note and cell != "" { notes.push(cells.text(cell)) }
    }

    if title != "" or not notes.is_empty() { expected.push((title, notes.join(" · "))) }
  }

  expect entries.read(drawn.text(), heading: heading)
      .map(entry => (entry.label.title, entry.label.details))
    == expected
}
