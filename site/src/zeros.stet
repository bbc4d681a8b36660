// A spreadsheet drops zeros from a whole column at once, so they can be approved all at once too.
import ./catalog { Catalog }
import ./entries { Entry }
import ./guesses
import ./isbn { Isbn }
import ./number

// Returns the entries whose best guess is to put their zeros back. One that shares a title with
// another number is left out, since it's as likely to be the row's id in some database.
pub fn plain_cases(reading: [Entry], catalog: Catalog) -> List<(Entry, Isbn)> {
  reading.filter_map(entry => {
    :lost_zeros(_, book) = entry.number else return none
    is_alone = entry.label.title.is_empty() or reading.count(other => other.line == entry.line) == 1
    is_best = guesses.for_entry(entry, catalog).first()?.book == book
    if is_alone and is_best { (entry, book) } else { none }
  })
}

// Returns a list's text, with the zeros back on each number that they'd make valid.
pub fn restore(text: Str) -> Text {
  var lines = text.lines().map(line => Text(line))

  // Going backward leaves the offsets of a line's earlier numbers as they were.
  for entry in reverse entries.read(text) {
    :lost_zeros(digits, _) = entry.number else continue
    line = lines[entry.line - 1]
    rest = line[entry.start + entry.written.size..]
    lines[entry.line - 1] = "{line[..entry.start]}{number.with_zeros(digits)}{rest}"
  }

  lines.join("\n")
}

expect restore("Brontë\t141441143\n\n61120081, 141439581, 141439580;")
  == "Brontë\t0141441143\n\n0061120081, 141439581, 0141439580;"

expect restore("9.78033E+12\n1.4144E+08") == "9.78033E+12\n1.4144E+08"
expect restore("Emma,141439580,0,FIC") == "Emma,0141439580,0,FIC"

test "a short number beside a book's own ISBN isn't a plain case" {
  reading = entries.read("Emma\t141439580\n61120081\tCirce\t0316556343\n141441143, 451524934")
  expect plain_cases(reading, Catalog("")).map(case => case.0.line) == [1, 3, 3]
}
