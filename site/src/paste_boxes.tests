import test_tabs { css, open_tab }
import ./page_helpers { counts }

with test_tabs

test "a dropped file replaces just its own list, and a workbook is turned away" {
  tab = open_tab("/")
  tab.add_file("club.csv", "text/csv", "Title,ISBN\r\nEmma,0141439580\r\n")
  tab.add_file("club.xlsx", "application/zip", [0x50, 0x4b, 3, 4, 0])

  tab.drop_files("Reading list text", ["club.xlsx"])
  expect tab.is_visible("club.xlsx couldn't be read as text. Save it as CSV, or paste its cells.")
  expect counts(tab) == "7 6 4"

  tab.drop_files("Reading list text", ["club.csv"])
  expect tab.texts(css(".summary")) == ["1 entry", "15 books"]
  tab.drop_files("Library holdings text", ["club.csv"])
  expect tab.texts(css(".summary")) == ["1 entry", "1 book"]
  tab.click("Undo")
  expect tab.texts(css(".summary")) == ["1 entry", "15 books"]
}
