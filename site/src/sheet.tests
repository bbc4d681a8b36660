fn outline(text: Str) -> List<Text> {
  heading = columns.heading_of(text)
  lines = text.lines()
  List.filled_by(lines.size, at => match read_line(lines[at], at + 1, heading) {
    :free => "free"
    :passed_over => "passed over"
    :row(row) => {
      numbers = row.numbers.map(found => lines[at][found.start..found.end])
      "{row.title} [{numbers.join(" ")}] {row.notes.join(" · ")}"
    }
  })
}

test "only a later line with as many cells as the heading is a row" {
  text = "Emma,1\nTitle,ISBN\nEmma,\n \nTITLE, \"isbn\"\nEmma\nEmma,,\nTitle,?"
  expect outline(text) == [
    "free", "passed over", "Emma [] ", "passed over", "passed over", "free", "free", "Title [] ",
  ]
  expect misfits(text, columns.heading_of(text) else panic("it has one")) == [6, 7]
  expect outline("Emma,1\n\nEmma,") == ["free", "free", "free"]
}

test "numbers come from the ISBN cells, whose other words are notes in their place" {
  heading = "Author,ISBN,Phone,Title,ISBN13,Notes,Shelf"
  row = `Brontë,"=""0141439556""",4155550105,"$1,000,000",ISBN 9780141439556 (hbk.),,0316556343`
  expect outline("{heading}\n{row}")[1]
    == "$1,000,000 [0141439556 9780141439556] Brontë · (hbk.) · 0316556343"
}

test "a comma in an ISBN cell is read as it is without a heading" {
  (divider, cell) = each(
    ("\t", "141,439,580 (pbk.)"),
    ("\t", "9,78014E+12"),
    (";", "141,439,580 (pbk.)"),
    (";", "1,4144E+08"),
    (",", `"9,780,141,439,518"`),
    (",", `"0141439580,0316556343"`),
  )
  line = "Emma{divider}{cell}"
  :row(row) = read_line(line, 2, columns.heading_of("Title{divider}ISBN")) else panic("it fits")
  expect row.numbers == scan.numbers_in(line)
}

test "a number never reaches from one ISBN cell into the next" {
  expect outline("ISBN,Notes\n141439580,0")[1] == " [141439580] 0"
  expect outline("ISBN10,ISBN13\n9,78014E+12")[1] == " [78014E+12] 9"
}
