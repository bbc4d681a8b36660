import test_tabs { BrowserTab, css, open_tab, wait }
import ./example
import ./page_helpers {
  copy_of, counts, edit_in_one_step, empty_and_paste, open_shelf, open_with, toast_undo,
}

with test_tabs

const no_isbn = "No column is ISBN. Choose the one that has the book numbers."
const no_holdings = "There are no numbers here yet, so every book looks like one to request."

fn choose(tab: BrowserTab, name: Str, role: Str, list: Str = "Reading list") {
  tab.type("{name} column: {list}", role)
}

fn roles(tab: BrowserTab, list: Str = "Reading list") -> Text {
  names = tab.texts(css(`[aria-label="` + list + ` columns"] .name`))
  names.map(name => tab.value("{name} column: {list}")).join(" ")
}

fn titles(tab: BrowserTab) -> List<Text> { tab.texts(css(".entry h3")) }

fn damage(tab: BrowserTab) -> List<Text> { tab.texts(css(".entry header .badge")) }

test "with the author first, one of her books isn't taken for another" {
  tab = open_with(
    "Author,Title,ISBN\nJane Austen,Emma,9.78014E+12\nJane Austen,Persuasion,9780141439686",
    "Author,Title,ISBN\nJane Austen,Pride and Prejudice,9780141439518\nJane Austen,Emma,9780141439587",
  )
  expect titles(tab) == ["Emma"] and tab.count(css(".offer")) == 2
  tab.click("1 other possibility")
  expect [css(".entry > .offer .approve"), css("details .approve")].map(
    button => tab.attribute(button, "aria-label") else ""
  ) == ["Approve 978-0141439587 for Emma", "Approve 978-0141439518 for Emma"]
  expect copy_of(tab, "request") == "978-0141439686 — Persuasion — Jane Austen"
  open_shelf(tab, "request")
  expect tab.count(css(".lead")) == 0
}

const goodreads = """
  Book Id,Title,Author,ISBN,ISBN13,My Rating,Publisher
  35959740,Circe,Madeline Miller,"=\"\"0316556343\"\"","=\"\"9780316556347\"\"",5,"Little, Brown"
  6185,Wuthering Heights,Emily Bronte,141439556,9.78014E+12,0,Penguin
  """

test "a Goodreads export sends just the chosen columns, and a choice outlasts a reload" {
  tab = open_with(goodreads, "")
  expect roles(tab) == "ignore title note isbn isbn ignore ignore"
  expect titles(tab) == ["Wuthering Heights"]
  expect tab.texts(css(".source")) == ["Line 3 · Emily Bronte · 141439556"]
  tab.click("Approve 978-0141439556 for Wuthering Heights")
  expect copy_of(tab, "request") == """
    978-0316556347 — Circe — Madeline Miller
    978-0141439556 — Wuthering Heights — Emily Bronte
    """

  choose(tab, "Publisher", "Note")
  for _ in 0..2 {
    expect roles(tab) == "ignore title note isbn isbn ignore note" and counts(tab) == "0 0 2"
    expect copy_of(tab, "request") == """
      978-0316556347 — Circe — Madeline Miller · Little, Brown
      978-0141439556 — Wuthering Heights — Emily Bronte · Penguin
      """
    tab.reload()
  }
}

test "a phone number isn't a book, and nor are a title's digits" {
  tab = open_with(
    """
      Month\tTitle\tPhone\tISBN
      March\tEmma\t4155550105\t9780141439587
      April\tThe $1,000,000 Bill\t4155550105\t
      May\t\t4155550105\t
      """,
    "",
  )
  expect copy_of(tab, "request") == "978-0141439587 — Emma"
  expect titles(tab) == ["The $1,000,000 Bill"] and damage(tab) == ["No number"]

  choose(tab, "Phone", "Note")
  expect copy_of(tab, "request") == "978-0141439587 — Emma — [number left out]"
  expect tab.texts(css(".source")) == ["Line 3 · 4155550105", "Line 4 · 4155550105"]
  expect damage(tab) == ["No number", "No number"]
}

test "in the holdings, only the ISBN column is damaged or mended" {
  start =
    "Id,Barcode,Title,Call Number,ISBN\n61120081,3.12340E+13,Night / Elie Wiesel,940.5318092 WIE"
  tab = open_with("Night,9780374500016\n9780061120084", "{start},374500010")
  expect tab.texts(css(".caution"))
    == ["The number on line 2 is damaged, and doesn't count as held."]
  tab.click("Put leading zeros back on 1 number")
  expect tab.value("Library holdings text") == "{start},0374500010"
  expect tab.texts(css(".caution")) == []
  expect copy_of(tab, "borrow") == "978-0374500016 — Night — 940.5318092 WIE"
  expect copy_of(tab, "request") == "978-0061120084"

  choose(tab, "Call Number", "Ignore", list: "Library holdings")
  expect copy_of(tab, "borrow") == "978-0374500016 — Night"
}

const club = "Book club 2027\nTitle;Author;Standard No.\nEmma;Jane Austen;141439580"

test "an approval counts while its column is ISBN, and a choice lasts until the heading changes" {
  tab = open_with(club, "")
  expect tab.texts(css(".caution")) == [no_isbn, no_holdings]
  expect tab.texts(css(".source")) == ["Line 1", "Line 3 · Jane Austen"]
  expect damage(tab) == ["No number", "No number"]

  choose(tab, "Standard No.", "ISBN")
  expect damage(tab) == ["No number", "Too short"] and counts(tab) == "2 0 0"
  expect tab.texts(css(".caution")) == [no_holdings]
  tab.click("Approve 978-0141439587 for Emma")
  expect counts(tab) == "1 0 1"

  choose(tab, "Standard No.", "Ignore")
  expect damage(tab) == ["No number", "No number"] and counts(tab) == "2 0 0"
  choose(tab, "Standard No.", "ISBN")
  expect counts(tab) == "1 0 1"

  tab.click("Start with empty lists")
  tab.click(toast_undo())
  expect copy_of(tab, "request") == "978-0141439587 — Emma — Jane Austen"

  tab.press_in("Reading list text", "control+end")
  tab.paste("Reading list text", "\nCirce;;0316556343")
  expect roles(tab) == "title note isbn" and counts(tab) == "1 0 2"
  for text in [club.replace("Standard No.", "Number"), club] {
    edit_in_one_step(tab, "Reading list text", text)
    expect tab.value("Reading list text") == text and roles(tab) == "title note ignore"
  }
}

test "lines that don't fit the heading are counted, and read as if there were none" {
  tab = open_with(
    """
      Title,Author,ISBN
      "Eats,Shoots",Lynne Truss,9781592400874
      0316556343

      Title,Author,ISBN
      Emma,Austen,Jane,9780141439587
      """,
    "Title,ISBN\nNight,0374500010\nDawn",
  )
  expect tab.texts(css(".caution")) == [
    "2 lines don't fit the heading, so these choices don't apply to them. The first is line 3.",
    "1 line doesn't fit the heading, so these choices don't apply to it. It's line 3.",
  ]
  expect titles(tab) == []
  expect copy_of(tab, "request") == """
    978-1592400874 — Eats,Shoots — Lynne Truss
    978-0316556347
    978-0141439587 — Emma — Austen · Jane
    """
}

test "choosing another title makes the old one a note" {
  tab = open_with(
    "BOOK TITLE, Original, isbn-13\nThe Stranger, L'Étranger, 9780679720201\n300, , 9781569714027 (hbk.)",
    "",
  )
  expect copy_of(tab, "request") == "978-0679720201 — The Stranger\n978-1569714027 — 300 — (hbk.)"
  choose(tab, "Original", "Title")
  expect roles(tab) == "note title isbn"
  expect copy_of(tab, "request")
    == "978-0679720201 — L'Étranger — The Stranger\n978-1569714027 — 300 · (hbk.)"
}

test "a list with no heading has no choices" {
  tab = open_with("Emma,ISBN ?\nCirce,9780316556347,4155550105", "")
  expect tab.count(css(".choices")) == 0 and counts(tab) == "1 0 2"
  expect titles(tab) == ["Emma"] and damage(tab) == ["No number"]
}

test "the example has choices, and is read as it is without its headings" {
  tab = open_tab("/")
  expect [roles(tab), roles(tab, "Library holdings")] == ["title note isbn", "title note isbn"]

  // The only difference is where the card with no number says that it looked.
  expect tab.is_visible("There's nothing like an ISBN in this row's ISBN columns.")
  cards = tab.texts(css(".entry"))
    .map(card => card.replace("in this row's ISBN columns.", "on this line."))
  by_columns = (cards, copy_of(tab, "borrow"), copy_of(tab, "request"))
  empty_and_paste(tab, "Reading list text", example.reading.replace("Title,Author,ISBN", ""))
  empty_and_paste(tab, "Library holdings text", example.holdings.replace("Title,Shelf,ISBN", ""))
  expect tab.count(css(".choices")) == 0
  expect (tab.texts(css(".entry")), copy_of(tab, "borrow"), copy_of(tab, "request")) == by_columns
}

test "each list has its own choices, which Undo brings back after any replacement" {
  tab = open_with("Title,Author,ISBN", "Title,Author,ISBN")
  tab.add_file("other.csv", "text/csv", "Title,ISBN")
  choose(tab, "Author", "Ignore")
  choose(tab, "Author", "Title", list: "Library holdings")
  expected = match each("clear", "example", "Reading list text", "Library holdings text") {
    "clear" => {
      tab.click("Start with empty lists")
      ["", ""]
    }
    "example" => {
      tab.click("Load the example")
      ["title note isbn", "title note isbn"]
    }
    "Reading list text" => {
      tab.drop_files("Reading list text", ["other.csv"])
      ["title isbn", "note title isbn"]
    }
    else => {
      tab.drop_files("Library holdings text", ["other.csv"])
      ["title ignore isbn", "title isbn"]
    }
  }

  expect [roles(tab), roles(tab, "Library holdings")] == expected
  tab.click(toast_undo())
  tab.reload()
  expect [roles(tab), roles(tab, "Library holdings")] == ["title ignore isbn", "note title isbn"]
}

test "two tabs share their choices, and Undo goes away before it could erase one" {
  (first, second) = (open_tab("/"), open_tab("/"))
  list = each("Reading list", "Library holdings")
  for chooser in [first, second] {
    first.click("Load the example")
    expect first.count(css(".toast")) == 1
    choose(chooser, "ISBN", "Note", list)
    wait(1s)
    expect first.count(css(".toast")) == 0
    expect roles(first, list) == "title note note" and roles(second, list) == "title note note"
  }
}

test "twenty-four columns fit a phone, even with long or blank names" {
  names = List.filled_by(20, at => "Original Publication Year {at}")
  tab = open_with("Title,,ISBN,{"Bookshelves".repeat(9)},{names.join(",")}", "")
  tab.resize(340, 700)
  expect tab.count(css(".choices select")) == 24 and tab.is_visible("Column 2")
  expect not tab.overflows_horizontally(css("html"))
}

test "a line of column names is a heading, or is passed over, or may be a book" {
  set_time_limit(120s)
  (first, counted, cards, choices) = each(
    ("Title | ISBN", "0 0 1", "", ""),
    ("Name,ISBN", "0 0 1", "", ""),
    ("Dewey | ISBN", "1 0 1", "Dewey", ""),
    ("Dewey,ISBN", "0 0 1", "", "note isbn"),
  )
  tab = open_with("{first}\nEmma,9780141439587", "")
  expect counts(tab) == counted and titles(tab).join(" ") == cards and roles(tab) == choices
}
