import test_tabs { css, open_tab, wait }
import ./isbn
import ./page_helpers { counts, open_with, toast_undo }

with test_tabs

test "a dropped file replaces just its own list, and a workbook is turned away" {
  tab = open_tab("/")
  tab.add_file("club.csv", "text/csv", "Title,ISBN\r\nEmma,0141439580\r\n")
  tab.add_file("club.xlsx", "application/zip", [0x50, 0x4b, 3, 4, 0])

  tab.drop_files("Reading list text", ["club.xlsx"])
  expect tab.is_visible("club.xlsx couldn't be read as text. Save it as CSV, or paste its cells.")
  expect counts(tab) == "7 6 4"

  tab.drop_files("Reading list text", ["club.csv"])
  expect tab.texts(css(".summary")) == ["1 entry", "15 books"]
  tab.drop_files("Library holdings text", ["club.csv"])
  expect tab.texts(css(".summary")) == ["1 entry", "1 book"]
  tab.click(toast_undo())
  expect tab.texts(css(".summary")) == ["1 entry", "15 books"]
}

test "a paste takes the example's place, but adds to the reader's own list" {
  tab = open_tab("/")
  tab.paste("Library holdings text", "0141439580\r\n")
  expect tab.texts(css(".summary")) == ["18 entries", "1 book"]
  tab.paste("Library holdings text", "0316556343\n")
  expect tab.texts(css(".summary")) == ["18 entries", "2 books"]
}

test "just the damaged numbers are highlighted, in both boxes" {
  tab = open_with("Emma\t0141439580\nBrontë\t9.78014E+12", "0316556343, 141439580")
  expect tab.texts(css(".box [class*=mark]")) == ["9.78014E+12", "141439580"]
}

test "holdings with all their numbers on one line are read" {
  set_time_limit(60s)
  numbers = List.filled_by(5_000, n => "97801414{n + 10_001}")
  tab = open_tab("/")
  tab.add_file("holdings.txt", "text/plain", numbers.join(", "))
  tab.drop_files("Library holdings text", ["holdings.txt"])
  expect tab.texts(css(".summary"))[1] == "{numbers.count(isbn.is_valid_thirteen)} books"
}

test "the button for zeros keeps what was just pasted into long holdings" {
  set_time_limit(120s)
  others = "Emma, which has a long title to fill the box\t0141439580\n".repeat(600)
  tab = open_with("0316556343", "374500010\n{others}")
  wait(1s)
  tab.press_in("Library holdings text", "control+end")
  tab.paste("Library holdings text", "9780316556347")
  tab.click("Put leading zeros back on 1 number")
  wait(1s)
  expect counts(tab) == "0 1 0"
  expect tab.value("Library holdings text") == "0374500010\n{others}9780316556347"
}

test "long holdings are read once the typing pauses" {
  set_time_limit(120s)
  tab = open_with("0316556343", "Emma\t0141439580\n".repeat(2_000) + "Circe\t0316556343")
  expect counts(tab) == "0 0 1"
  wait(1s)
  expect counts(tab) == "0 1 0"
}
