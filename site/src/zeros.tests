import ./book_helpers { book_numbered }

// These begin with at most one zero, so that six digits of any of them leave three to be lost.
type Serial = Int where 10_000_000 <= it <= 999_949_999

// Returns what a spreadsheet shows for a value that it once saved with just its first digits.
fn filled_in(value: Int, shown: Size) -> List<Text> {
  unit = 10.pow("{value}".size - shown)
  filled = (value + unit / 2) / unit * unit
  digits = "{filled}"
  plain: List<Text> = [
    digits,
    "{digits}.00",
    filled.with_commas(),
    "{digits[..1]}.{digits[1..]}E+{digits.size - 1}",
  ]
  if digits.size < 13 { return plain }
  plain + [
    "{digits[..3]}-{digits[3..]}",
    "{digits[..3]}-{digits[3..4]}-{digits[4..6]}-{digits[6..12]}-{digits[12..]}",
  ]
}

test "a number that's rounded to six digits or fewer and filled in only leads to a held book" (
  serial: Serial,
) {
  book = book_numbered(serial)
  ten = isbn.ten_digit_form(book) else panic("it begins with 978")
  library = Catalog("{ten[..9]}-{ten[9..]}")
  shown = each(4, 5, 6)
  for written in number.cell_values(book).flat_map(value => filled_in(value, shown)) {
    line = "Emma\t{written}"
    reading = entries.read(line)
    expect reading.size == 1 and reading[0].number is :rounded(_)
    expect guesses.for_entry(reading[0], library).map(guess => guess.book) == [book]
    expect guesses.for_entry(reading[0], Catalog("")) == []
    expect plain_cases(reading, library) == [] and restore(line) == line
    expect Catalog(line).book_count() == 0 and Catalog(line).damaged.size == 1
  }
}

type RecordId = Int where 1_000_000 <= it <= 999_999_999

fn numbers_held(holdings: Str) -> List<Text> { Catalog(holdings).rows.map(row => row.written) }

test "on a titled holding with an intact ISBN, any short number changes nothing" (id: RecordId) {
  divider = each(",", "\t", "; ")
  ids: List<Text> = [
    "{id}",
    "{id}.00",
    "61120081",
    "38549081X",
    "6-11200-081",
    "385476000",
    "6.112E+07",
  ]

  // The last of these is what rounding makes of 61120081's book, and is still reported.
  for others in [["9780141439587"], ["0141439580", "0316556344"], ["0141439580", "9.78006E+12"]] {
    cells = ["Emma"] + others.map(other => Text(other))
    for short in ids {
      for at in 0..=cells.size {
        line = (cells[..at] + [short] + cells[at..]).join(divider)
        expect numbers_held(line) == cells[1..] and restore(line) == line
      }
    }
  }
}

test "a holding with no title, or no intact ISBN, is read as the reading list is" (id: RecordId) {
  line =
    each("#,9780141439587", "7,#,0141439580", "#,Emma", "#,Emma,141439580", "Emma,#,0141439581")
  for short in [Text("{id}"), "61120081", "385476000"] {
    text = "Circe,0316556343\n{line.replace("#", short)}"
    expect Catalog(text).rows == entries.read(text)
  }
}

test "under a heading, zeros go back in a row's ISBN cells, and anywhere on any other line" {
  text = """
    Night,61120081,374500010
    Title,Id,ISBN
    141441143,61120081,"374500010"
    Night,61120081,374500010,
    """
  expect restore(text, columns.heading_of(text)) == """
    Night,0061120081,0374500010
    Title,Id,ISBN
    141441143,61120081,"0374500010"
    Night,0061120081,0374500010,
    """
}

// Each line is paired with what it should become.
const holdings_lines: List<(Text, Text)> = [
  ("", ""),
  (" \t", " \t"),
  ("9780141439587", "9780141439587"),
  ("374500010", "0374500010"),
  ("141,439,580", "0141439580"),
  ("  Night ,\"374500010\" ", "  Night ,\"0374500010\" "),
  ("61120081,Emma,9780141439587", "61120081,Emma,9780141439587"),
]

test "putting zeros back changes no byte of the holdings but those numbers" (picks: List<u8>) {
  line_break = each("\n", "\r\n")
  start = each("", "\u{feff}", "\nTitle,ISBN\n")
  picked = picks.map(pick => holdings_lines[Int(pick) % holdings_lines.size])
  text = start + picked.map(pair => pair.0).join(line_break)
  expect restore(text, columns.heading_of(text))
    == start + picked.map(pair => pair.1).join(line_break)
}

expect restore("Brontë\t141441143\n\n61120081, 141439581, 141439580;")
  == "Brontë\t0141441143\n\n0061120081, 141439581, 0141439580;"

expect restore("9.78033E+12\n1.4144E+08") == "9.78033E+12\n1.4144E+08"
expect restore("Emma,141439580,0,FIC") == "Emma,0141439580,0,FIC"
expect restore("0-14-143958-0\t141441143") == "0-14-143958-0\t0141441143"
expect restore("Brontë\t0-14-143958-0\t141441143") == "Brontë\t0-14-143958-0\t141441143"

test "zeros go back on each number that lost them, and the other cells stay as they were" {
  (was, now) = each(
    ("61120081", "0061120081"),
    ("38549081x", "038549081X"),
    ("141439580.00", "0141439580"),
    ("1.41439580E+08", "0141439580"),
    ("1.4143958E+08", "1.4143958E+08"),
    ("141439581", "141439581"),
    ("0-14-143958-1", "0-14-143958-1"),
  )
  divider = each("\t", ",", ";", " | ")
  restored = restore(["Brontë", was, "0", "141441143", "FIC"].join(divider))
  expect restored == ["Brontë", now, "0", "0141441143", "FIC"].join(divider)
  expect Catalog(restored).holds("9780141441146") and restore(restored) == restored
}

test "a short number beside a book's own ISBN isn't a plain case" {
  reading = entries.read("Emma\t141439580\n61120081\tCirce\t0316556343\n141441143, 451524934")
  expect plain_cases(reading, Catalog("")).map(case => case.0.line) == [1, 3, 3]
}

test "a short number isn't a plain case if a slip leads to a holding with its title" {
  reading = entries.read("Emma\t141439580")
  slipped =
    List.filled_by(10, digit => "1414395{digit}80").filter(text => isbn.is_valid_ten(text))[0]
  expect plain_cases(reading, Catalog("Emma\t{slipped}")) == []
  expect plain_cases(reading, Catalog("Circe\t{slipped}")).map(case => case.1) == ["9780141439587"]
}
