import test_tabs { css }
import ./catalog { Catalog }
import ./columns
import ./entries
import ./guesses
import ./isbn { Isbn }
import ./lists { Decisions }
import ./page_helpers { copy_of, csv_of, open_with }
import ./scan

type Form =
  | thirteen
  | ten
  | hyphens
  | zeros_dropped
  | scientific
  | zero_filled
  | slipped
  | cut_short

const books: List<Isbn> = ["9780141439587", "9780330258647", "9780061120084", "9781635575637"]

fn written_as(book: Isbn, form: Form) -> Text {
  ten = isbn.ten_digit_form(book) else panic("these all begin with 978")
  match form {
    :thirteen => book
    :ten => ten
    :hyphens => "{book[..3]}-{book[3..4]}-{book[4..7]}-{book[7..12]}-{book[12..]}"
    :zeros_dropped => ten[1..]
    :scientific => "9.{book[1..6]}E+12"
    :zero_filled => "{book[..6]}0000000"
    :slipped => "{book[..4]}9{book[5..]}"
    :cut_short => book[..12]
  }
}

fn pasted(picks: [(u8, Form)]) -> Text {
  picks
    .map(((pick, form)) => "Book {pick % 4}\t{written_as(books[pick % 4], form)}\t31234000567891")
    .join("\n")
}

// Reads both lists back from what's exported. Anything but a valid number shows up as "damaged".
fn exported(
  reading: Str,
  decisions: Decisions,
  catalog: Catalog,
  write: fn([BookRow]) -> Text,
) -> List<Text> {
  sorted = lists.sort(entries.read(reading), decisions, catalog)
  rows = listing.rows(sorted.borrow, decisions, catalog)
    + listing.rows(sorted.request, decisions, catalog)
  scan.numbers_in(write(rows)).map(found => Text(found.number.intact_book() else return "damaged"))
}

test "with nothing approved, just the intact books are exported, once each" (
  picks: List<(u8, Form)>,
) {
  intact =
    picks.filter(pick => pick.1 is :thirteen | :ten | :hyphens).map(pick => books[pick.0 % 4])
  expected = books.filter(book => intact.has(book)).map(book => Text(book)).sorted()
  catalog = Catalog("0141439580\n9780330258647")
  expect exported(pasted(picks), Map(), catalog, as_text).sorted() == expected
  expect exported(pasted(picks), Map(), catalog, as_csv).sorted() == expected
}

test "approving each first guess recovers every held book, whatever befell it" (
  picks: List<(u8, Form)>,
) {
  catalog = Catalog(pasted([(0, :ten), (1, :thirteen), (2, :hyphens), (3, :ten)]))
  var decisions: Decisions = Map()
  for entry in entries.read(pasted(picks)) {
    if entry.number is not :intact(_, _) {
      decisions[entry.id] = :approved(guesses.for_entry(entry, catalog)[0].book)
    }
  }

  expected = books.filter(book => picks.any(pick => books[pick.0 % 4] == book))
  expect exported(pasted(picks), decisions, catalog, as_csv).sorted()
    == expected.map(book => Text(book)).sorted()
}

fn to_borrow(reading: Str, holdings: Str) -> List<BookRow> {
  catalog = Catalog(holdings, columns.heading_of(holdings))
  listed = entries.read(reading, heading: columns.heading_of(reading))
  listing.rows(lists.sort(listed, Map(), catalog).borrow, Map(), catalog)
}

// `exported` reads with the scanner, and so can't see a number that the scanner missed.
test "a damaged number that the scanner can't see isn't exported, from any cell of either list" {
  stray = each("978.0.14.143958.8", "0 14 14395 0")
  rows = to_borrow(
    "Emma\t9780141439587\t{stray}\nCirce {stray}\t0316556343\n0061120081",
    "Emma\t0141439580\nCirce\t0316556343\nMockingbird {stray}\t0061120081\t{stray}",
  )
  expect as_text(rows).lines() == [
    "978-0141439587 — Emma — [number left out]",
    "978-0316556347 — Circe [number left out] — Circe",
    "978-0061120084 — Mockingbird [number left out] — [number left out]",
  ]
  expect as_csv(rows).lines()[1..] == [
    `"978-0141439587","Emma","[number left out]",""`,
    "978-0316556347,Circe [number left out],,Circe",
    `"978-0061120084","Mockingbird [number left out]","","[number left out]"`,
  ]
}

test "a title can't run as a formula" {
  row = BookRow {
    book: books[0],
    title: "@SUM(1)",
    details: "",
    at_library: "",
    lines: "",
    is_repaired: false,
  }

  expect as_csv([row]).contains("'@SUM(1)")
}

test "a damaged number in full-width digits isn't exported" {
  rows = to_borrow("雪国\t9780141439587\t９７８０１４１４３９５８８", "0141439580")
  expect as_text(rows) == "978-0141439587 — 雪国 — [number left out]"
}

test "a row with no title keeps its notes, in either list" {
  rows = to_borrow(
    "Title,Author,ISBN\n,,0141439580\n,Austen,0141439580\nCirce,,0316556343\n,Lee,0061120081",
    "Title,Shelf,ISBN\nEmma,FIC AUS,0141439580\n,FIC MIL,0316556343\n,FIC LEE,0061120081",
  )
  expect as_text(rows).lines() == [
    "978-0141439587 — Emma — Austen — FIC AUS",
    "978-0316556347 — Circe — FIC MIL",
    "978-0061120084 — Lee — FIC LEE",
  ]
}

test "a rounded ISBN in a row's title or note isn't exported, from either list" {
  rounded = each("9.78014E+12", "9.78E+12", "9,78014e12", "1.4144E+08", "9.780141439587E+12")
  rows = to_borrow(
    "Title\tNotes\tISBN\nEmma {rounded}\t{rounded}\t0141439580",
    "Title\tShelf\tNotes\tISBN\nEmma {rounded}\t823.7 E45\twas {rounded}.\t0141439580",
  )
  expect as_text(rows)
    == "978-0141439587 — Emma [number left out] — [number left out] — 823.7 E45 · was [number left out]."
}

test "a row's title and notes keep their short numbers and their shelf marks" {
  text = each("The $1,000,000 Bill", "1984", "3. Emma", "2E6", "940.5318092 WIE", "823.912 1995")
  rows = to_borrow("Title\tNotes\tISBN\n{text}\t{text}\t0141439580", "0141439580")
  expect as_text(rows) == "978-0141439587 — {text} — {text}"
}

fn to_look_at(reading: Str) -> List<Text> {
  listed = entries.read(reading, heading: columns.heading_of(reading))
  doubtful_as_text(lists.sort(listed, Map(), Catalog("")).doubtful).lines().map(line => Text(line))
}

test "an entry that needs another look is copied with its label, and without its number" {
  reading = """
    Title,Author,ISBN
    Jane Eyre,Charlotte Brontë,9.78014E+12
    Emma,,9780140000000
    Mockingbird,Harper Lee,61120081
    Pachinko,Min Jin Lee,9781455563937
    ,Madeline Miller,9780316565347
    Dune,,4006381333931
    ,,978014139587
    Beloved,Toni Morrison,
    """
  expect to_look_at(reading) == [
    "Line 2 — Jane Eyre — Charlotte Brontë — Rounded",
    "Line 3 — Emma — Rounded",
    "Line 4 — Mockingbird — Harper Lee — Too short",
    "Line 6 — Madeline Miller — Fails its check",
    "Line 7 — Dune — Not an ISBN",
    "Line 8 — Wrong length",
    "Line 9 — Beloved — Toni Morrison — No number",
  ]
}

test "two entries of one line are both copied, even if they read the same" {
  expect to_look_at("9.78014E+12 9780141439587 9.78033E+12 141439580")
    == ["Line 1 — Rounded", "Line 1 — Rounded", "Line 1 — Too short"]
}

test "a stray number in a doubtful entry's title or notes isn't copied" {
  stray = each("9780141439588", "9.78014E+12", "978.0.14.143958.8", "0 14 14395 0")
  expect to_look_at("Title\tNotes\tISBN\nEmma {stray}\t{stray}\t")
    == ["Line 2 — Emma [number left out] — [number left out] — No number"]
  expect to_look_at("Emma\t978.0.14.143958.8") == ["Line 1 — Emma — [number left out] — No number"]
}

test "a doubtful entry keeps its short numbers and its shelf mark, and loses its ignored cells" {
  text = each("The $1,000,000 Bill", "1984", "2027-01-08", "940.5318092 WIE", "823.912 1995")
  expect to_look_at("Title\tPhone\tNotes\tISBN\n{text}\tAnn, 555-0105\t{text}\t")
    == ["Line 2 — {text} — {text} — No number"]
}

test "the copy has a line for each damaged entry that isn't decided, in order, and no number" (
  picks: List<(u8, Form)>,
) {
  listed = entries.read(pasted(picks))
  var decisions: Decisions = Map(), expected = List<Text>()
  for at, (pick, form) in picks {
    if form is :thirteen | :ten | :hyphens { continue }
    id = listed.first_where(entry => entry.line == at + 1)?.id else panic("it has a number")
    match pick / 4 % 6 {
      0 => decisions[id] = :approved(books[0])
      1 => decisions[id] = :typed(books[1])
      2 => decisions[id] = :set_aside
      else => expected.push("Line {at + 1} — Book {pick % 4}")
    }
  }

  copied = doubtful_as_text(lists.sort(listed, decisions, Catalog("")).doubtful)
  expect copied.lines().map(line => Text(line.split_text(" — ")[..2].join(" — "))) == expected
  expect scan.numbers_in(copied).is_empty()
}

test "whatever an entry's words are, it takes one line of the copy" (title: Text, notes: Text) {
  reading = each("", "Title\tNotes\tISBN\n") + "{title}\t{notes}\t141439580\n{notes}"
  listed = entries.read(reading, heading: columns.heading_of(reading))
  expect to_look_at(reading).size == listed.count(entry => entry.number is not :intact(_, _))
}

type Class = Int where 1 <= it <= 9999
type Cutter = Int where 1 <= it <= 999

test "any call number with an E after its point is exported whole, and is no book's number" (
  class: Class,
  cutter: Cutter,
) {
  ending = each("", " 2003", " D4", " D4 1995")
  heading = each("", "Title,Shelf,ISBN\n")
  for call_number in ["PR{class}.E{cutter}{ending}", "QA76.{class}.E{cutter % 10}{ending}"] {
    line = "{heading}Dune,{call_number},097522980X"
    expect as_text(to_borrow(line, line)) == "978-0975229804 — Dune — {call_number} — {call_number}"
    expect to_look_at(line) == [] and Catalog(line, columns.heading_of(line)).damaged == []
    expect to_look_at("{heading}Dune,{call_number},")
        .map(copied => Text(copied.cut_text(" — ").1 else ""))
      == ["Dune — {call_number} — No number"]
  }

  // Nor are its last digits the first of the ISBN after it.
  expect scan.numbers_in("PR{class}.E{cutter} 0 9752298 0 X").map(found => found.number.digits())
    == ["097522980X"]
}

test "a call number still loses nine digits in a row" {
  rows = to_borrow("0141439580", "Emma,PR4034.E5 2003 1995,0141439580")
  expect as_text(rows) == "978-0141439587 — Emma — PR4034.E[number left out]"
}

test "a Library of Congress call number reaches both exports whole" with test_tabs {
  set_time_limit(120s)
  heading = each("Title,Call Number,ISBN\n", "")
  tab = open_with(
    "Emma,9780141439587",
    "{heading}Emma,PR4034.E5 2003,9780141439587\nDelta Wedding,PS3545.E6 D4,9780156252805",
  )
  expect tab.count(css(".caution")) == 0
  expect copy_of(tab, "borrow") == "978-0141439587 — Emma — PR4034.E5 2003"
  expect csv_of(tab, "borrow") == ["978-0141439587,Emma,,PR4034.E5 2003"]
}
