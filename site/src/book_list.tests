import test_tabs { css, open_tab }
import ./page_helpers { counts, open_shelf, open_with }

with test_tabs

test "the example's intact numbers are shelved" {
  tab = open_tab("/")
  expect counts(tab) == "7 6 4"
  expect tab.texts(css(".request .spine"))
    == ["Pachinko", "Braiding Sweetgrass", "Frankenstein", "The Midnight Library"]
  expect (tab.count(css(".doubtful .spine")), tab.count(css(".borrow .spine"))) == (7, 6)
  open_shelf(tab, "request")
  expect tab.texts(css(".thirteen"))
    == ["978-1455563937", "978-1571313560", "978-0486282114", "978-0525559474"]
}

test "a book that's listed in both forms has one row, with all that's known about it" {
  tab = open_with(
    "0141439580\nEmma\tJane Austen\t0141439580\t9780141439587\n9791090636071\nCirce\t0451524934",
    "Emma\tFIC AUS\t9780141439587\nLe Guide\tREF\t9791090636071\n1984\tFIC ORW\t9780451524935",
  )
  open_shelf(tab, "borrow")
  expect counts(tab) == "0 3 0"
  expect tab.texts(css(".title")) == ["Emma", "Le Guide", "Circe"]
  expect tab.texts(css(".thirteen")) == ["978-0141439587", "979-1090636071", "978-0451524935"]
  expect tab.texts(css(".ten")) == ["0141439580", "none", "0451524934"]
  expect tab.texts(css(".at-library")) == ["FIC AUS", "REF", "1984 · FIC ORW"]
  expect tab.texts(css(".origin")) == ["lines 1, 2", "line 3", "line 4"]

  tab.type("Library holdings text", "")
  expect counts(tab) == "0 0 3"
  expect tab.is_visible("None of your books is among the holdings yet.")
}
