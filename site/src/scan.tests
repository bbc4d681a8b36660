import test_tabs { css }
import ./book_helpers { book_numbered }
import ./isbn
import ./line_helpers { joins_thirteen }
import ./page_helpers { copy_of, counts, empty_and_paste, open_with }
import ./typed_number

fn digits_in(line: Str) -> List<Text> { numbers_in(line).map(found => found.number.digits()) }

test "a thirteen-digit number is found however it's written" {
  line = each(
    "9780141439518",
    "978-0-14-143951-8",
    "978 0 14 143951 8",
    "9 780141 439518",
    "978-0141439518",
    "978\u{2011}0\u{2013}14\u{a0}143951-8",
    "ISBN9780141439518",
    "ISBN-13: \u{200e}978-0141439518",
    "ISBN-13 978-0-14-143951-8",
    `="9780141439518"`,
    "'9780141439518",
    "9780141439518.00",
    "9,780,141,439,518",
    "9.780.141.439.518,00",
    "9.780141439518E+12",
    "9.780141439518000000e+12",
  )
  expect digits_in(line) == ["9780141439518"]
}

test "a ten-digit number may end in X" {
  line =
    each("038549081X", "038549081x", "0-385-49081-X", "0 385 49081 X", "example.com/dp/038549081X/")
  expect digits_in(line) == ["038549081X"]
  expect digits_in(each("141439513 X-Men", "141439513x2")) == ["141439513"]
}

test "a number isn't joined to the numbers beside it" {
  expect digits_in("1984 9780451524935 2027") == ["9780451524935"]
  expect digits_in("Fahrenheit 451 1451673310 12.99") == ["1451673310"]
  expect digits_in("Catch-22-0684833395") == ["0684833395"]
  expect digits_in("5,480,978-0-14-143951-8") == ["9780141439518"]
  expect digits_in("12 61120081") == ["61120081"]
  expect digits_in("3,9.78014E+12,480") == ["978014???????"]
  expect digits_in("0141439513 0451524934,0-06-112008-1")
    == ["0141439513", "0451524934", "0061120081"]
}

test "a number takes no digits from the CSV cells beside it" {
  expect digits_in(each("Emma,5,1E+13", "5,1E+13,Emma", `"Emma",5,1E+13`, "Volume 5,1E+13"))
    == ["1?????????????"]

  // Joined up, the first of these would be a valid number.
  expect digits_in(each("Emma,1,400,033,411", "Emma,5,480,123", "Catch-22,480,123")) == []
  expect numbers_in("Emma,141439580,0,FIC").map(found => (found.start, found.end)) == [(5, 14)]
}

test "a number with points is read whole, however many digits the next CSV cells have" {
  expect digits_in(each("Emma,9.780.141.439.587,940.531", "Emma,9.780.141.439.587,480,123"))
    == ["9780141439587"]
}

test "a number keeps its commas where they don't divide cells" {
  place = each("Emma\t#\t5", "Emma\tISBN #", `Emma,"#",5`, "Emma;#;5", "| Emma | # |", "Emma, #, 5")
  expect digits_in(place.replace("#", "1,4144E+08")) == ["14144????"]
  expect digits_in(place.replace("#", "1,400,033,411")) == ["1400033411"]
  expect digits_in("Emma 9,78014E+12 or 9,780,141,439,518") == ["978014???????", "9780141439518"]
}

const cells: List<Text> = [
  "", "Emma", "Volume 5", "0", "00", "5", "9", "033", "780", "978", "12.99", "X", "E+12", "1E+13",
  "78014E+12", "9.78014E+12", "141439580", "978014143951", "0 14 143951 3", "978-0-14-143951-8",
]

test "a row has just the numbers that its cells have on their own" {
  divider = each(",", "\t", ";", "|", ", ", " - ", `","`)
  for first in cells {
    for second in cells {
      for third in cells {
        row = ["Emma", first, second, third]
        if divider == " - " and joins_thirteen(row.join(divider)) { continue }
        expect digits_in(row.join(divider)) == row.flat_map(cell => digits_in(cell))
      }
    }
  }
}

const long_cells: List<Text> = [
  "9.780.141.439.587", "141.439.580", "123.456.789.012.345.678", "480",
]

test "a row of any length has just the numbers that its cells have" (picks: List<u8>) {
  choices = long_cells + cells
  row = ["Emma"] + picks.map(pick => choices[Int(pick) % choices.size])
  expect digits_in(row.join(each(",", "\t", ";", "|"))) == row.flat_map(cell => digits_in(cell))
}

test "dates, prices and titles aren't book numbers" {
  expect digits_in(
    each(
      "2027-01-08",
      "2027-01-08 12:30",
      "555-123-4567",
      "08.01.2027",
      "1914-1918",
      "$12.99",
      "20,000 Leagues",
      "1Q84",
      "2e3",
      "1.5E+99",
    )
  ) == []
}

test "what only looks like a shelf mark is still a number" {
  (cell, expected) = each(
    ("141.439.580", Number.lost_zeros("141439580", "9780141439587")),
    ("141439580.00", Number.lost_zeros("141439580", "9780141439587")),
    ("141,439,580.00", Number.lost_zeros("141439580", "9780141439587")),
    ("141.440E+06", Number.rounded(number.Rounded { kept: "141440", lost: 3 })),
    ("9.780.141.439.587", Number.intact("9780141439587", "9780141439587")),
    ("9,780,141,439,587.00", Number.intact("9780141439587", "9780141439587")),
    ("9 780 141 439 587.0", Number.intact("9780141439587", "9780141439587")),
    ("100.0141439580", Number.intact("0141439580", "9780141439587")),
  )
  expect numbers_in("Emma\t{cell}").map(found => found.number) == [expected]
}

test "scientific notation keeps only the digits that it shows" {
  expect digits_in(each("9.78014E+12", "9,78014E+12", "9.78014e12", "9.78014E+012"))
    == ["978014???????"]
  expect digits_in("1E+13") == ["1?????????????"]
  expect digits_in("1.4144E+08") == ["14144????"]
}

test "only one to four digits, a point, a capital E and a digit are part of a call number" {
  expect digits_in(each("9.E12", "PR4034.E5", "PN1995.9.E9", "PR4034.E123456789")) == []
  written = each("1.E+13", "97801.E8", "4034.e5", "4034,E5", "4034E5", "4034.1E5")
  expect numbers_in("Emma\t{written}") is [Found { number: :rounded(_), .. }]
}

test "at every precision, the digits that aren't shown are counted as lost" {
  // The first ten digits of the first number would pass for an old one.
  digits = each("9780451528018", "1400033411", "141439580")
  point = each(".", ",")
  for shown in 2..digits.size {
    line = "Emma\t{digits[..1]}{point}{digits[1..shown]}E+{(digits.size - 1).zero_pad(2)}"
    expect numbers_in(line).map(found => found.number)
      == [:rounded(number.Rounded { kept: digits[..shown], lost: digits.size - shown })]
  }
}

test "zeros that a spreadsheet put back count as lost digits" {
  line = each(
    "9780330000000",
    "9,780,330,000,000",
    "9 780 330 000 000",
    "9780330000000.00",
    "9.780330000000E+12",
    "978-0-330-00000-0",
  )
  expect digits_in(line) == ["978033???????"]
}

test "a hyphenated number with a digit too few or too many is still found" {
  expect digits_in("978-0-14-14395-8") == ["978014143958"]
  expect digits_in("978-0-14-1439551-8") == ["97801414395518"]
  expect digits_in("0-14-1439551-3") == ["01414395513"]
}

test "a number that's a digit short isn't completed by its neighbor" {
  line = each("978014143951 8 copies", "978-0-14-143951 8 copies", "978 0 14 143951")
  expect digits_in(line) == ["978014143951"]
}

test "any mix of digits and marks is scanned without a panic" (picks: List<u8>) {
  pieces = [
    "978",
    "0",
    "0000",
    "14",
    "143951",
    "-",
    " ",
    ".",
    ",",
    "E+",
    "12",
    "X",
    "é",
    "\u{2013}",
  ]
  line = picks.map(pick => pieces[Int(pick) % pieces.size]).join("")
  var end = 0
  for found in numbers_in(line) {
    expect end <= found.start < found.end <= line.size
    if found.number is :rounded(rounded) { expect rounded.bounds().0 < rounded.bounds().1 }
    end = found.end
  }
}

test "the ten decimals of a rounded number aren't an old ISBN" {
  expect isbn.is_valid_ten("7801414373")
  expect digits_in(each("Emma,9,7801414373E+12", "Emma\t9.7801414373 E+12")) == []
}

test "however its point and exponent are written, a rounded number names no book" (serial: u32) {
  digits = "978{(Int(serial) % 1_000_000_000).zero_pad(9)}"
  for shown in 2..=digits.size {
    for exponent in ["E+12", "e12", "E-12", "E+120", " E+12", "\u{a0}e+12"] {
      for start in ["Emma\t9.", "Emma\t9,", "Emma,9.", "Emma,9,"] {
        for found in numbers_in("{start}{digits[1..shown]}{exponent}") {
          expect found.number is :rounded(_)
        }
      }
    }
  }
}

test "ten digits are an old ISBN unless whole groups make them thirteen from 978 or 979" {
  (line, expected) = each(
    ("Emma 1979 0141439580", "0141439580"),
    ("Emma 940.979 - 0141439580", "0141439580"),
    ("Emma,979,0141439580", "0141439580"),
    ("9781940301 1292", "9781940301"),
    ("9781940301 - 129.0", "9781940301"),
    ("0-9787654-3-5 2003", "0978765435"),
    ("9781940301 978-0-14-143958-7", "9781940301 9780141439587"),
    ("9781940301—978 0 14 143958 7", "9781940301 9780141439587"),
    ("9781940301 129 pages", "9781940301129"),
    ("979 0-14-143958-0", "9790141439580"),
    ("979 0-9752298-0-X", "979097522980X"),
    ("979- 0 9752298 0 X", "979097522980X"),
    ("979 8886451016.00", "9798886451016"),
    ("979- 8886451016.2003", "9798886451016"),
    ("0141439580-979-8886451016", "0141439580 9798886451016"),
  )
  expect digits_in(line).join(" ") == expected
}

test "twelve digits take nothing from a price, or from the next ISBN" {
  expect digits_in("978014143951 8.99") == ["978014143951"]
  next = each("0-14-143958-0", "0 14 143958 0")
  expect digits_in("978014143951 - {next}") == ["978014143951", "0141439580"]
  expect digits_in("978 0 14 143951 0-14-143958-0") == ["978014143951", "0141439580"]
}

type Serial = Int where 0 <= it <= 999_999_999
type Few = List<u8> where it.size <= 4

const stray_marks: List<Text> = [
  " ", "-", "- ", " -", " - ", "  ", "--", "—", " — ", "\u{2013}", "\u{2015}", "\u{a0}", "\u{2003}",
  "\u{ad}", "\u{ff0d}", "\u{2011}\u{202f}",
]

// Each bit of `places` says whether there's a mark before one of the digits.
fn with_marks(digits: Str, places: u16, picks: Few) -> Text {
  var written: Text = digits[..1]
  for at in 1..digits.size {
    if Int(places) / 2.pow(at - 1) % 2 == 1 {
      written += stray_marks[Int(picks.get(at % 4) else 0) % stray_marks.size]
    }

    written += digits[at..at + 1]
  }

  written
}

fn written_in(line: Str) -> List<Text> {
  numbers_in(line).map(found => Text(line[found.start..found.end]))
}

test "thirteen digits from 978 or 979 are one number, whatever spaces and dashes are among them" (
  serial: Serial,
  places: u16,
  picks: Few,
) {
  prefix = each("978", "979")
  for check in 0..10 {
    digits = "{prefix}{serial.zero_pad(9)}{check}"
    written = with_marks(digits, places, picks)
    for line in [written, "Emma {written} (pbk)", "Emma,{written},5", "5\t{written}\t5"] {
      expect written_in(line) == [written]
    }

    if not digits.ends_with("0000") {
      expect digits_in(written) == [digits] and typed_number.read(written).digits() == digits
    }
  }
}

// Returns every way to write up to three short numbers, such as a volume, a year and some pages.
fn leading_numbers(digits: Serial) -> List<Text> {
  numbers = List.filled_by(7, size => Text(digits.zero_pad(9)[9 - size..]))
  numbers.flat_map(first => numbers[..5].flat_map(second => numbers[1..4].flat_map(third => [
    Text("{first} {second} {third}".trim()),
    Text("{first}-{second} {third}".trim()),
  ])))
}

test "a valid ISBN with no space in it is read whole, whatever digits stand before it" (
  serial: Serial,
  before: Serial,
) {
  book = book_numbered(serial)
  ten = isbn.ten_digit_form(book) else panic("it begins with 978")
  written = each(
    ten,
    "{ten[..1]}-{ten[1..8]}-{ten[8..9]}-{ten[9..]}",
    "{ten[..1]}-{ten[1..4]}-{ten[4..9]}-{ten[9..]}",
    Text(book),
    "978-{book[3..4]}-{book[4..7]}-{book[7..12]}-{book[12..]}",
    "9.{book[1..]}E+12",
  )
  for leading in leading_numbers(before) {
    // After 978 or 979, ten digits are part of thirteen.
    if leading.replace(" ", "").replace("-", "").last_bytes(3) is "978" | "979" { continue }
    if not book.ends_with("000") and not ten.ends_with("000") {
      expect written_in("Dune {leading} {written}").last() == written
    }
  }
}

test "no number before a valid ISBN-13 takes any of its digits, however they're spaced" (
  serial: Serial,
  before: Serial,
  places: u16,
  picks: Few,
) {
  book = book_numbered(serial, prefix: each("978", "979"))
  written = with_marks(book, places, picks)
  for leading in leading_numbers(before) {
    // With a 978 or 979 of their own, the digits before it may begin a thirteen too.
    if leading.replace(" ", "").replace("-", "").contains("97") { continue }
    if not book.ends_with("0000") {
      expect written_in("Dune {leading} {written}").last() == written
    }
  }
}

test "a volume's number doesn't join the ISBN after it" with test_tabs {
  set_time_limit(120s)
  tab = open_with("", "097522980X")
  for (reading, copied) in [
    ("Dune 3 0-9752298-0-X", "978-0975229804 — Dune 3"),
    ("Volume 2 0-9752298-0-X", "978-0975229804 — Volume 2"),
    ("0 9752298 0 X", "978-0975229804"),
    ("Title,ISBN\nDune,vol. 3 0-9752298-0-X", "978-0975229804 — Dune — vol. 3"),
  ] {
    empty_and_paste(tab, "Reading list text", reading)
    expect counts(tab) == "0 1 0" and copy_of(tab, "borrow") == Text(copied)
  }
}

test "stray spaces and dashes in an ISBN don't make it another book, in either list"
    with test_tabs {
  set_time_limit(120s)
  plain = "9798886451016\n9781940301129"
  marked = "979- 8886451016\n979 - 8886451016\n979—8886451016\n978-1-940301 12-9"
  (reading, holdings) = each((marked, plain), (plain, marked))
  tab = open_with(reading, holdings)
  expect counts(tab) == "0 2 0" and copy_of(tab, "borrow") == "979-8886451016\n978-1940301129"
}

test "thirteen digits that fail their check are damaged, even if ten of them would pass"
    with test_tabs {
  number = each("979 0141439580", "979- 0141439580")
  tab = open_with(number, number)
  expect counts(tab) == "1 0 0" and tab.texts(css(".entry header .badge")) == ["Fails its check"]
  expect tab.is_visible("The number on line 1 is damaged, and doesn't count as held.")
}

test "an en dash may part the digits of either form, and an em dash only those of thirteen"
    with test_tabs {
  tab = open_with("Night 0—374—50001—0\nNight 0–374–50001–0\nCirce 978—0—316—55634—7", "")
  expect counts(tab) == "1 0 2"
  expect copy_of(tab, "doubtful") == "Line 1 — Night [number left out] — No number"
  expect copy_of(tab, "request") == "978-0374500016 — Night\n978-0316556347 — Circe"
}

test "a number with points that isn't a shelf mark gets its zero back" with test_tabs {
  tab = open_with("Emma\t141.439.580\nEmma\t141439580.00", "")
  expect tab.texts(css(".entry header .badge")) == ["Too short", "Too short"]
  expect tab.count("Approve 978-0141439587 for Emma") == 2
}

test "a call number gets no card, and a spreadsheet's scientific notation still does"
    with test_tabs {
  tab = open_with("Emma,PR4034.E5 2003,9780141439587\nCirce,1.E+13\nNight,9.78014E12", "")
  expect counts(tab) == "2 0 1"
  expect tab.texts(css(".entry header .badge")) == ["Rounded", "Rounded"]
  expect tab.texts(css(".source")) == ["Line 2 · 1.E+13", "Line 3 · 9.78014E12"]
  expect copy_of(tab, "request") == "978-0141439587 — Emma — PR4034.E5 2003"
}
