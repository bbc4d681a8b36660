import test_tabs { css }
import ./page_helpers { counts, empty_and_paste, open_shelf, open_with }

with test_tabs

test "another edition can be borrowed instead, for both forms of a number at once" {
  tab = open_with("Frankenstein\t9780486282114\n0486282112", "Frankenstein\tSHE\t0141439475")
  open_shelf(tab, "request")
  expect counts(tab) == "0 0 1"
  tab.double_click("Borrow that instead of Frankenstein")
  expect counts(tab) == "0 1 0"
  expect tab.texts(css(".lead"))
    == ["For Frankenstein, you chose 978-0141439471 (Frankenstein · SHE)."]

  empty_and_paste(tab, "Library holdings text", "Emma\t0141439580")
  tab.click("Undo Frankenstein")
  expect tab.texts(css(".thirteen")) == ["978-0486282114"]
  expect tab.count(css(".lead")) == 0
}

test "a hidden swap and a damaged holding are pointed out, but not a book that's held" {
  tab = open_with(
    "9780016120084\nCirce\t0316556343\nEmma\t0141439580",
    "0061120081\nCirce\t9.78032E+12\nEmma\t0141439580\nEmma\t9780486282114",
  )
  open_shelf(tab, "request")
  expect tab.texts(css(".lead")) == [
    "For line 1, the library has 978-0061120084. Two digits have changed places.",
    "Circe seems to be on line 2 of the holdings, without a valid number.",
  ]
}

test "a book that got its zeros back is pointed out too, if another edition is held" {
  tab = open_with("Frankenstein\t486282112\nEmma\t141439580", "Frankenstein\tSHE\t0141439475")
  tab.click("Approve the 2 that lost leading zeros")
  open_shelf(tab, "request")
  expect tab.texts(css(".lead")) == [
    "For Frankenstein, the library has 978-0141439471 (Frankenstein · SHE). Only the title matches, so it may be another edition.",
  ]
  tab.click("Borrow that instead of Frankenstein")
  expect counts(tab) == "0 1 1"
}

test "a line that's added after its book was replaced is pointed out again" {
  tab = open_with("Frankenstein\t9780486282114", "Frankenstein\tSHE\t0141439475")
  open_shelf(tab, "request")
  tab.click("Borrow that instead of Frankenstein")
  tab.type("Reading list text", "Frankenstein\t9780486282114\nFrankenstein\t0486282112")
  expect counts(tab) == "0 1 1" and tab.is_visible("Undo Frankenstein")
  tab.click("Borrow that instead of Frankenstein")
  expect counts(tab) == "0 1 0"
}
