import test_tabs { css }
import ./catalog { Catalog }
import ./entries
import ./exports
import ./line_helpers { joins_thirteen }
import ./listing
import ./lists
import ./number { Number }
import ./page_helpers { copy_of, counts, csv_of, open_shelf, open_with }
import ./scan
import ./zeros

fn marks_in(text: Str) -> List<Text> {
  List.filled_by(text.size, at => at).filter_map(at => Text(text[at..try end_of(text, at)]))
}

test "a shelf mark is three digits, a point and one to nine digits, whatever words are around it" {
  mark = each("940.5", "000.0", "305.800973", "940.531809212")
  place =
    each("#", "J#", "FIC.#.", "-#-", "# WIE", "#E", "#E+", "# E45", "#-WIE", "5,#,5", "5 # 1995")
  expect marks_in(place.replace("#", mark)) == [mark]
}

test "other digits aren't one, and nor are those that go on or are joined to more" {
  text = each(
    "940",
    "940.",
    "94.53",
    "1940.53",
    "940,53",
    "940..53",
    "940.5318092123",
    "141.440E+06",
    "141.440e6",
    "141.440E-06",
    "9.780.141",
    "780.141.4",
    "1-940.53",
    "940.53-1",
    "1\u{2013}940.53",
    "940.53\u{2011}1",
  )
  expect marks_in(text) == []
}

type Class = Int where 0 <= it <= 999
type Decimals = Int where 0 <= it <= 999_999_999
type Places = Int where 1 <= it <= 9
type Picks = List<u8> where it.size <= 4

table Ending  | text: Str {
  bare        | ""
  author      | " WIE"
  year        | " 1995"
  author_year | " WIE 2006"
}

data Mark { class: Class, decimals: Decimals, places: Places, ending: Ending }

fn Mark.written(self) -> Text {
  "{@class.zero_pad(3)}.{@decimals.zero_pad(9)[9 - @places..]}{@ending.text}"
}

const titles: List<Text> = ["Night", "1984", "Catch-22", "Volume 5", "Girl, Woman, Other"]
const dividers: List<Text> = [",", "\t", ";", " | ", ", ", " - "]

const cells: List<Text> = [
  "9780374500016", "374500010", "0 14 143951 3", "978-0-14-143951-8", "9.780.141.439.587",
  "141.439.580", "141439580.00", `"9,780,141,439,518"`, "9.78014E+12", "1E+13", "978 0141439",
  "31234000567891", "Elie Wiesel", "5", "480", "",
]

fn numbers_on(line: Str) -> List<Number> { entries.read(line).map(entry => entry.number) }

test "a shelf mark after the title changes no number, and no button changes it" (
  mark: Mark,
  title: u8,
  before: Picks,
  after: Picks,
) {
  left = [titles[Int(title) % titles.size]] + before.map(pick => cells[Int(pick) % cells.size])
  right = after.map(pick => cells[Int(pick) % cells.size])
  for divider in dividers {
    line = (left + [mark.written()] + right).join(divider)
    unmarked = (left + right).join(divider)

    // Like "5,1E+13", that line is one number, and has no title for a mark to follow. Thirteen
    // digits on both sides of a " - " are one number too, which a mark would part.
    if unmarked != "1984,1E+13" and not joins_thirteen(unmarked) {
      expect numbers_on(line) == numbers_on(unmarked)
    }

    expect zeros.restore(line)
      == zeros.restore((left + ["#"] + right).join(divider)).replace("#", mark.written())
  }
}

test "a number that begins before a shelf mark takes none of it" {
  line = each("Girl, 20,940.531", "300,940.531", "Emma\t1,400,033,411,940.5")
  expect scan.numbers_in(line) == []
  expect scan.numbers_in("978 0141439 518.3") == scan.numbers_in("978 0141439")
}

test "a shelf mark in either list reaches the borrowing list and both exports" (mark: Mark) {
  written = mark.written()
  divider = each(",", "\t", ";", " | ")
  line = each(["Night", written, "9780374500016"], ["Night", "0374500010", written]).join(divider)
  catalog = Catalog(line)
  rows = listing.rows(lists.sort(entries.read(line), Map(), catalog).borrow, Map(), catalog)
  expect catalog.damaged == []
  expect rows.map(row => (row.title, row.details, row.at_library)) == [("Night", written, written)]
  expect exports.as_text(rows) == "978-0374500016 — Night — {written} — {written}"
  expect exports.as_csv(rows).lines()[1..] == ["978-0374500016,Night,{written},{written}"]
}

test "a shelf mark is exported whole, whatever cells are on either side of it" (mark: Mark) {
  neighbors = ["Wiesel", "2", "480", "1995", "12.99", "000123", "000", "305.800973", "X"]
  left = each("Wiesel", "Vol. 2", "305.800973")
  divider = each(",", "\t", ";")

  // After digits and a comma, this may be the end of a price.
  if left == "Vol. 2" and divider == "," and mark.written().cut(' ').0 is "000.0" | "000.00" {
    return
  }

  for right in neighbors {
    catalog = Catalog(["Night", left, mark.written(), right, "0374500010"].join(divider))
    books = lists.sort(entries.read("9780374500016"), Map(), catalog).borrow
    expect exports.as_text(listing.rows(books, Map(), catalog))
      == "978-0374500016 — Night — {left} · {mark.written()} · {right}"
  }
}

test "a shelf mark reaches the copied list from anywhere on its holding's line" (mark: Mark) {
  written = mark.written()
  place =
    each("#,Night", "Night, #", "Night #", "Night (#)", "Night: A Memoir, #", "Night,Wiesel #")
  catalog = Catalog("{place.replace("#", written)},9780374500016")
  reading = entries.read("{each("", "Night,", "Night: A Memoir,", "Dawn,")}0374500010")
  rows = listing.rows(lists.sort(reading, Map(), catalog).borrow, Map(), catalog)
  expect exports.as_text(rows).contains(written)
}

test "a line with a shelf mark and no ISBN has no number, and nothing to approve" with test_tabs {
  tab = open_with("Night,940.5318092 WIE", "")
  expect tab.texts(css(".entry header .badge")) == ["No number"]
  expect tab.count(css(".offer")) == 0 and not tab.screen().contains("Approve")

  // It takes two numbers without their zeros to bring up the button that approves them all.
  tab.type("Reading list text", "Night,940.5318092 WIE\nDawn,940.5318092 WIE")
  expect counts(tab) == "2 0 0" and not tab.screen().contains("Approve")
}

test "a long shelf mark is shown and copied whole, and its holding isn't called damaged"
    with test_tabs {
  tab = open_with("Night,Elie Wiesel,9780374500016", "Night,940.5318092 WIE,9780374500016")
  open_shelf(tab, "borrow")
  expect tab.texts(css(".at-library")) == ["940.5318092 WIE"]
  expect tab.texts(css(".caution")) == []
  expect copy_of(tab, "borrow") == "978-0374500016 — Night — Elie Wiesel — 940.5318092 WIE"
}

test "a shelf mark on the reading list needs no other look, and is copied whole" with test_tabs {
  tab = open_with("Night,940.5318092 WIE,9780374500016", "")
  expect counts(tab) == "0 0 1"
  expect copy_of(tab, "request") == "978-0374500016 — Night — 940.5318092 WIE"
}

test "shelf marks reach the table and both exports, however the holdings' cells are divided"
    with test_tabs {
  holdings = """
    Between the World and Me,305.800973 COA,9780812993547
    Henrietta Lacks,616.02774092,9781400052189
    Mrs Dalloway,823.912 1995,9780156628709
    """
  tab = open_with(
    "9780812993547\n9781400052189\n9780156628709",
    holdings.replace(",", each(",", "\t", ";")),
  )
  open_shelf(tab, "borrow")
  expect counts(tab) == "0 3 0"
  expect tab.texts(css(".at-library")) == ["305.800973 COA", "616.02774092", "823.912 1995"]
  expect copy_of(tab, "borrow") == """
    978-0812993547 — Between the World and Me — 305.800973 COA
    978-1400052189 — Henrietta Lacks — 616.02774092
    978-0156628709 — Mrs Dalloway — 823.912 1995
    """
  expect csv_of(tab, "borrow") == [
    "978-0812993547,Between the World and Me,,305.800973 COA",
    "978-1400052189,Henrietta Lacks,,616.02774092",
    "978-0156628709,Mrs Dalloway,,823.912 1995",
  ]
}

test "a shelf mark that shares the title's cell reaches the borrowing list" with test_tabs {
  tab = open_with("Sapiens,9780062316097", "Sapiens: A History, 909.1 HAR,9780062316097")
  open_shelf(tab, "borrow")
  expect tab.texts(css(".at-library")) == ["Sapiens: A History, 909.1 HAR"]
  expect copy_of(tab, "borrow") == "978-0062316097 — Sapiens — Sapiens: A History, 909.1 HAR"
}
