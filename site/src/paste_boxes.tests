import test_tabs { css, open_tab, wait }
import ./isbn
import ./page_helpers { copy_of, counts, empty_and_paste, open_with, toast_undo }

with test_tabs

test "a dropped file replaces just its own list, and a workbook is turned away" {
  tab = open_tab("/")
  tab.add_file("club.csv", "text/csv", "Title,ISBN\r\nEmma,0141439580\r\n")
  tab.add_file("club.xlsx", "application/zip", [0x50, 0x4b, 3, 4, 0])

  tab.drop_files("Reading list text", ["club.xlsx"])
  expect tab.is_visible("club.xlsx couldn't be read as text. Save it as CSV, or paste its cells.")
  expect counts(tab) == "7 6 4"

  tab.drop_files("Reading list text", ["club.csv"])
  expect tab.texts(css(".summary")) == ["1 entry", "15 books"]
  tab.drop_files("Library holdings text", ["club.csv"])
  expect tab.texts(css(".summary")) == ["1 entry", "1 book"]
  tab.click(toast_undo())
  expect tab.texts(css(".summary")) == ["1 entry", "15 books"]
}

test "damaged holdings are reported, and their zeros go back only when the reader says so" {
  tab = open_with("9780141439587", "0316556343\n141439580\n9.78045E+12")
  expect counts(tab) == "0 0 1"
  expect tab.texts(css(".caution"))
    == ["2 numbers are damaged, and don't count as held. The first is on line 2."]

  tab.click("Put leading zeros back on 1 number")
  expect tab.value("Library holdings text") == "0316556343\n0141439580\n9.78045E+12"
  expect counts(tab) == "0 1 0"
  expect tab.is_visible("The number on line 3 is damaged, and doesn't count as held.")
}

test "the reader is told if her list is being matched against the example, or against nothing" {
  tab = open_tab("/")
  expect tab.count(css(".caution")) == 0
  empty_and_paste(tab, "Reading list text", "0141439580")
  expect tab.is_visible("These are still the example's holdings, and not your library's.")
  tab.type("Library holdings text", "")
  expect tab.is_visible("There are no numbers here yet, so every book looks like one to request.")
}

test "a paste takes the example's place, but adds to the reader's own list" {
  tab = open_tab("/")
  tab.paste("Library holdings text", "0141439580\r\n")
  expect tab.texts(css(".summary")) == ["18 entries", "1 book"]
  tab.paste("Library holdings text", "0316556343\n")
  expect tab.texts(css(".summary")) == ["18 entries", "2 books"]
}

test "just the damaged numbers are highlighted, in both boxes" {
  tab = open_with("Emma\t0141439580\nBrontë\t9.78014E+12", "0316556343, 141439580")
  expect tab.texts(css(".box [class*=mark]")) == ["9.78014E+12", "141439580"]
}

test "zeros go back on a holding's number, and not on its shelf mark" {
  tab = open_with("Night,Elie Wiesel,9780374500016", "Night,940.5318092 WIE,374500010")
  tab.click("Put leading zeros back on 1 number")
  expect tab.value("Library holdings text") == "Night,940.5318092 WIE,0374500010"
  expect counts(tab) == "0 1 0"
}

test "holdings with all their numbers on one line are read" {
  set_time_limit(60s)
  numbers = List.filled_by(5_000, n => "97801414{n + 10_001}")
  tab = open_tab("/")
  tab.add_file("holdings.txt", "text/plain", numbers.join(", "))
  tab.drop_files("Library holdings text", ["holdings.txt"])
  expect tab.texts(css(".summary"))[1] == "{numbers.count(isbn.is_valid_thirteen)} books"
}

test "holdings that were filled with zeros are damaged, and no button rewrites them" {
  tab = open_with("", "The Blind Assassin,385476000\nDune,978-0-33-000000-0")
  expect tab.texts(css(".caution"))
    == ["2 numbers are damaged, and don't count as held. The first is on line 1."]
  expect tab.texts(css(".summary"))[1] == "0 books"
  expect not tab.screen().contains("Put leading zeros back")
}

test "a record's id beside a title and an intact ISBN isn't damaged, and never becomes a book" {
  whole = "61120081,Emma,9780141439587\n123456780,Circe,9780316556347"
  tab = open_with("9780061120084", "{whole}\nNight,374500010\nJane Eyre,141441143,9.78014E+12")
  expect tab.texts(css(".caution"))
    == ["2 numbers are damaged, and don't count as held. The first is on line 3."]

  tab.click("Put leading zeros back on 2 numbers")
  expect tab.value("Library holdings text")
    == "{whole}\nNight,0374500010\nJane Eyre,0141441143,9.78014E+12"
  expect tab.texts(css(".caution")) == [] and counts(tab) == "0 0 1"

  // Either of these would lead to To Kill a Mockingbird, if that were held.
  tab.type("Reading list text", "6.112E+07\n9780061120048")
  expect counts(tab) == "2 0 0" and tab.count(css(".approve")) == 0
}

test "a short number may be a damaged ISBN on a holding with no title, and on the reading list" {
  tab = open_with(
    "61120081,Emma,9780141439587\nNight,374500010\nJane Eyre,141441143",
    "61120081,9780141439587",
  )
  expect tab.is_visible("The number on line 1 is damaged, and doesn't count as held.")
  expect tab.is_visible("Put leading zeros back on 1 number")

  tab.click("Approve the 2 that lost leading zeros")
  expect tab.texts(css(".source"))[0] == "Line 1 · 61120081"
  expect tab.texts(css(".doubtful .spine")) == ["Emma"] and counts(tab) == "1 1 2"
}

test "a volume's number doesn't join the ISBN after it" {
  set_time_limit(120s)
  tab = open_with("", "097522980X")
  for (reading, copied) in [
    ("Dune 3 0-9752298-0-X", "978-0975229804 — Dune 3"),
    ("Volume 2 0-9752298-0-X", "978-0975229804 — Volume 2"),
    ("0 9752298 0 X", "978-0975229804"),
    ("Title,ISBN\nDune,vol. 3 0-9752298-0-X", "978-0975229804 — Dune — vol. 3"),
  ] {
    empty_and_paste(tab, "Reading list text", reading)
    expect counts(tab) == "0 1 0" and copy_of(tab, "borrow") == Text(copied)
  }
}

test "stray spaces and dashes in an ISBN don't make it another book, in either list" {
  set_time_limit(120s)
  plain = "9798886451016\n9781940301129"
  marked = "979- 8886451016\n979 - 8886451016\n979—8886451016\n978-1-940301 12-9"
  (reading, holdings) = each((marked, plain), (plain, marked))
  tab = open_with(reading, holdings)
  expect counts(tab) == "0 2 0" and copy_of(tab, "borrow") == "979-8886451016\n978-1940301129"
}

test "thirteen digits that fail their check are damaged, even if ten of them would pass" {
  number = each("979 0141439580", "979- 0141439580")
  tab = open_with(number, number)
  expect counts(tab) == "1 0 0" and tab.texts(css(".entry header .badge")) == ["Fails its check"]
  expect tab.is_visible("The number on line 1 is damaged, and doesn't count as held.")
}

test "after the zeros go back, a paste at the end of the holdings starts its own line" {
  tab = open_with("9780374500016\n9780316556347", "9780141439587\n374500010\n")
  tab.click("Put leading zeros back on 1 number")
  tab.press_in("Library holdings text", "control+end")
  tab.paste("Library holdings text", "9780316556347")
  expect tab.value("Library holdings text") == "9780141439587\n0374500010\n9780316556347"
  expect counts(tab) == "0 2 0"
}

test "the button for zeros keeps as many last line breaks as there were" {
  ending = each("\n\n\n", "")
  tab = open_with("", "9780141439587\n374500010{ending}")
  tab.click("Put leading zeros back on 1 number")
  expect tab.value("Library holdings text") == "9780141439587\n0374500010{ending}"
}

test "the button for zeros keeps what was just pasted into long holdings" {
  set_time_limit(120s)
  others = "Emma, which has a long title to fill the box\t0141439580\n".repeat(600)
  tab = open_with("0316556343", "374500010\n{others}")
  wait(1s)
  tab.press_in("Library holdings text", "control+end")
  tab.paste("Library holdings text", "9780316556347")
  tab.click("Put leading zeros back on 1 number")
  wait(1s)
  expect counts(tab) == "0 1 0"
  expect tab.value("Library holdings text") == "0374500010\n{others}9780316556347"
}

test "an en dash may part the digits of either form, and an em dash only those of thirteen" {
  tab = open_with("Night 0—374—50001—0\nNight 0–374–50001–0\nCirce 978—0—316—55634—7", "")
  expect counts(tab) == "1 0 2"
  expect copy_of(tab, "doubtful") == "Line 1 — Night [number left out] — No number"
  expect copy_of(tab, "request") == "978-0374500016 — Night\n978-0316556347 — Circe"
}
