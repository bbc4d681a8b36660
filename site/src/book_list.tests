import test_tabs { css, open_tab }
import ./page_helpers { copy_of, counts, csv_of, open_shelf, open_with }

with test_tabs

test "the example's intact numbers are shelved" {
  tab = open_tab("/")
  expect counts(tab) == "7 6 4"
  expect tab.texts(css(".request .spine"))
    == ["Pachinko", "Braiding Sweetgrass", "Frankenstein", "The Midnight Library"]
  expect (tab.count(css(".doubtful .spine")), tab.count(css(".borrow .spine"))) == (7, 6)
  open_shelf(tab, "request")
  expect tab.texts(css(".thirteen"))
    == ["978-1455563937", "978-1571313560", "978-0486282114", "978-0525559474"]
}

test "a book that's listed in both forms has one row, with all that's known about it" {
  tab = open_with(
    "0141439580\nEmma\tJane Austen\t0141439580\t9780141439587\n9791090636071\nCirce\t0451524934",
    "Emma\tFIC AUS\t9780141439587\nLe Guide\tREF\t9791090636071\n1984\tFIC ORW\t9780451524935",
  )
  open_shelf(tab, "borrow")
  expect counts(tab) == "0 3 0"
  expect tab.texts(css(".title")) == ["Emma", "Le Guide", "Circe"]
  expect tab.texts(css(".thirteen")) == ["978-0141439587", "979-1090636071", "978-0451524935"]
  expect tab.texts(css(".ten")) == ["0141439580", "none", "0451524934"]
  expect tab.texts(css(".at-library")) == ["FIC AUS", "REF", "1984 · FIC ORW"]
  expect tab.texts(css(".origin")) == ["lines 1, 2", "line 3", "line 4"]

  tab.type("Library holdings text", "")
  expect counts(tab) == "0 0 3"
  expect tab.is_visible("None of your books is among the holdings yet.")
}

test "each list is copied and downloaded without the guesses that haven't been approved" {
  tab = open_with(
    "Emma\tAusten, Jane\t0141439580\nJane Eyre\t141441143\nCirce\t0316556343",
    "Emma\tFIC AUS\t9780141439587\nJane Eyre\t0141441143",
  )
  open_shelf(tab, "borrow")
  expect tab.is_visible("This leaves out 1 entry that needs another look.")
  expect copy_of(tab, "borrow") == "978-0141439587 — Emma — Austen, Jane — FIC AUS"
  expect tab.is_visible("Copied 1 book.")

  expect csv_of(tab, "borrow") == [`978-0141439587,Emma,"Austen, Jane",FIC AUS`]
  expect csv_of(tab, "request") == ["978-0316556347,Circe,,"]
  expect tab.downloads().map(file => file.name)
    == ["borrowing-list.csv", "purchase-suggestions.csv"]
}

test "a list that takes two pages is exported whole" {
  candidates = List.filled_by(300, n => "9780141439{n + 100}")
  tab = open_with(candidates.filter(text => isbn.is_valid_thirteen(text)).join("\n"), "")
  open_shelf(tab, "request")
  expect counts(tab) == "0 0 30" and tab.count(css(".thirteen")) == 25
  expect copy_of(tab, "request")?.lines().size == 30
  tab.click(css("nav button", text: "2"))
  expect tab.texts(css(".origin")) == ["line 26", "line 27", "line 28", "line 29", "line 30"]
}

test "both exports are in the reading list's order, however the table is sorted" {
  tab = open_with("Night,9780374500016\nCirce,9780316556347\nEmma,9780141439587", "")
  open_shelf(tab, "request")
  tab.click(css("th button", text: "Title"))
  expect tab.texts(css(".title")) == ["Circe", "Emma", "Night"]
  expect copy_of(tab, "request")
    == "978-0374500016 — Night\n978-0316556347 — Circe\n978-0141439587 — Emma"
  expect csv_of(tab, "request")
    == ["978-0374500016,Night,,", "978-0316556347,Circe,,", "978-0141439587,Emma,,"]
}

test "a book with no title is Untitled, and only a repaired one is the reader's choice" {
  tab = open_with("141439580\n9780316556347", "")
  expect tab.texts(css(".entry h3")) == ["Untitled"]
  tab.click("Approve 978-0141439587 for line 1")
  open_shelf(tab, "request")
  expect tab.texts(css(".title")) == ["Untitled", "Untitled"]
  expect tab.texts(css(".origin")) == ["line 1 Your choice", "line 2"]
  expect tab.texts(css("th")) == ["Title", "ISBN-13", "ISBN-10", "On your list"]
}
