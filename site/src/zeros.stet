// A spreadsheet drops zeros from a whole column at once, so they can be approved all at once too.
import ./catalog { Catalog }
import ./entries { Entry }
import ./guesses
import ./isbn { Isbn }
import ./number
import ./spelling

// Returns the entries whose best guess is to put their zeros back. One that shares a title with
// another number is left out, since it's as likely to be the row's id in some database.
pub fn plain_cases(reading: [Entry], catalog: Catalog) -> List<(Entry, Isbn)> {
  // The button approves nothing but zeros, and each for the book that the entry's own digits name.
  claim every case in result {
    reading.has(case.0) and case.0.number is :lost_zeros(_, book) and book == case.1
  }

  claim every entry in reading {
    if entry.number is :lost_zeros(_, book) {
      if guesses.for_entry(entry, catalog) returns offered {
        result.has((entry, book))
          == (offered.first()?.book == book and not shares_its_title(entry, reading))
      }
    }
  }

  reading.filter_map(entry => {
    :lost_zeros(_, book) = entry.number else return none
    is_alone = entry.label.title.is_empty() or reading.count(other => other.line == entry.line) == 1
    is_best = guesses.for_entry(entry, catalog).first()?.book == book
    if is_alone and is_best { (entry, book) } else { none }
  })
}

spec fn shares_its_title(entry: Entry, reading: [Entry]) -> Bool {
  entry.label.title != "" and reading.count(other => other.line == entry.line) > 1
}

// This follows the button's books all the way from the text that was pasted.
pub proof fn plain_cases_only_add_zeros(lines: [Str], reading: [Entry], catalog: Catalog) {
  require entries.are_read_from(reading, lines)
  claim if plain_cases(reading, catalog) returns approved {
    every case in approved {
      case.0.number.shown().is_prefix_of(spelling.digits_of(case.0.written))
        and number.name_with_zeros(case.0.number.shown(), case.1)
    }
  }
}

// Returns a list's text, with the zeros back on each number that they'd make valid.
pub fn restore(text: Str) -> Text {
  var lines = text.lines().map(line => Text(line))

  // Going backward leaves the offsets of a line's earlier numbers as they were.
  for entry in reverse entries.read(text) {
    :lost_zeros(digits, _) = entry.number else continue
    line = lines[entry.line - 1]
    rest = line[entry.start + entry.written.size..]
    lines[entry.line - 1] = "{line[..entry.start]}{number.with_zeros(digits)}{rest}"
  }

  lines.join("\n")
}

expect restore("Brontë\t141441143\n\n61120081, 141439581, 141439580;")
  == "Brontë\t0141441143\n\n0061120081, 141439581, 0141439580;"

expect restore("9.78033E+12\n1.4144E+08") == "9.78033E+12\n1.4144E+08"
expect restore("Emma,141439580,0,FIC") == "Emma,0141439580,0,FIC"

test "a short number beside a book's own ISBN isn't a plain case" {
  reading = entries.read("Emma\t141439580\n61120081\tCirce\t0316556343\n141441143, 451524934")
  expect plain_cases(reading, Catalog("")).map(case => case.0.line) == [1, 3, 3]
}

test "a short number isn't a plain case if a slip leads to a holding with its title" {
  reading = entries.read("Emma\t141439580")
  slipped =
    List.filled_by(10, digit => "1414395{digit}80").filter(text => isbn.is_valid_ten(text))[0]
  expect plain_cases(reading, Catalog("Emma\t{slipped}")) == []
  expect plain_cases(reading, Catalog("Circe\t{slipped}")).map(case => case.1) == ["9780141439587"]
}
