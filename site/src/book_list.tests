import test_tabs { css, open_tab }
import ./page_helpers { copy_of, counts, csv_of, open_shelf, open_with }

with test_tabs

test "the example's intact numbers are shelved" {
  tab = open_tab("/")
  expect counts(tab) == "7 6 4"
  expect tab.texts(css(".request .spine"))
    == ["Pachinko", "Braiding Sweetgrass", "Frankenstein", "The Midnight Library"]
  expect (tab.count(css(".doubtful .spine")), tab.count(css(".borrow .spine"))) == (7, 6)
  open_shelf(tab, "request")
  expect tab.texts(css(".thirteen"))
    == ["978-1455563937", "978-1571313560", "978-0486282114", "978-0525559474"]
}

test "a book that's listed in both forms has one row, with all that's known about it" {
  tab = open_with(
    "0141439580\nEmma\tJane Austen\t0141439580\t9780141439587\n9791090636071\nCirce\t0451524934",
    "Emma\tFIC AUS\t9780141439587\nLe Guide\tREF\t9791090636071\n1984\tFIC ORW\t9780451524935",
  )
  open_shelf(tab, "borrow")
  expect counts(tab) == "0 3 0"
  expect tab.texts(css(".title")) == ["Emma", "Le Guide", "Circe"]
  expect tab.texts(css(".thirteen")) == ["978-0141439587", "979-1090636071", "978-0451524935"]
  expect tab.texts(css(".ten")) == ["0141439580", "none", "0451524934"]
  expect tab.texts(css(".at-library")) == ["FIC AUS", "REF", "1984 · FIC ORW"]
  expect tab.texts(css(".origin")) == ["lines 1, 2", "line 3", "line 4"]

  tab.type("Library holdings text", "")
  expect counts(tab) == "0 0 3"
  expect tab.is_visible("None of your books is among the holdings yet.")
}

test "each list is copied and downloaded without the guesses that haven't been approved" {
  tab = open_with(
    "Emma\tAusten, Jane\t0141439580\nJane Eyre\t141441143\nCirce\t0316556343",
    "Emma\tFIC AUS\t9780141439587\nJane Eyre\t0141441143",
  )
  open_shelf(tab, "borrow")
  expect tab.is_visible("This leaves out 1 entry that needs another look.")
  expect copy_of(tab, "borrow") == "978-0141439587 — Emma — Austen, Jane — FIC AUS"
  expect tab.is_visible("Copied 1 book.")

  expect csv_of(tab, "borrow") == [`978-0141439587,Emma,"Austen, Jane",FIC AUS`]
  expect csv_of(tab, "request") == ["978-0316556347,Circe,,"]
  expect tab.downloads().map(file => file.name)
    == ["borrowing-list.csv", "purchase-suggestions.csv"]
}

test "a list that takes two pages is exported whole" {
  candidates = List.filled_by(300, n => "9780141439{n + 100}")
  tab = open_with(candidates.filter(text => isbn.is_valid_thirteen(text)).join("\n"), "")
  open_shelf(tab, "request")
  expect counts(tab) == "0 0 30" and tab.count(css(".thirteen")) == 25
  expect copy_of(tab, "request")?.lines().size == 30
  tab.click(css("nav button", text: "2"))
  expect tab.texts(css(".origin")) == ["line 26", "line 27", "line 28", "line 29", "line 30"]
}

test "a long shelf mark is shown and copied whole, and its holding isn't called damaged" {
  tab = open_with("Night,Elie Wiesel,9780374500016", "Night,940.5318092 WIE,9780374500016")
  open_shelf(tab, "borrow")
  expect tab.texts(css(".at-library")) == ["940.5318092 WIE"]
  expect tab.texts(css(".caution")) == []
  expect copy_of(tab, "borrow") == "978-0374500016 — Night — Elie Wiesel — 940.5318092 WIE"
}

test "a shelf mark on the reading list needs no other look, and is copied whole" {
  tab = open_with("Night,940.5318092 WIE,9780374500016", "")
  expect counts(tab) == "0 0 1"
  expect copy_of(tab, "request") == "978-0374500016 — Night — 940.5318092 WIE"
}

test "shelf marks reach the table and both exports, however the holdings' cells are divided" {
  holdings = """
    Between the World and Me,305.800973 COA,9780812993547
    Henrietta Lacks,616.02774092,9781400052189
    Mrs Dalloway,823.912 1995,9780156628709
    """
  tab = open_with(
    "9780812993547\n9781400052189\n9780156628709",
    holdings.replace(",", each(",", "\t", ";")),
  )
  open_shelf(tab, "borrow")
  expect counts(tab) == "0 3 0"
  expect tab.texts(css(".at-library")) == ["305.800973 COA", "616.02774092", "823.912 1995"]
  expect copy_of(tab, "borrow") == """
    978-0812993547 — Between the World and Me — 305.800973 COA
    978-1400052189 — Henrietta Lacks — 616.02774092
    978-0156628709 — Mrs Dalloway — 823.912 1995
    """
  expect csv_of(tab, "borrow") == [
    "978-0812993547,Between the World and Me,,305.800973 COA",
    "978-1400052189,Henrietta Lacks,,616.02774092",
    "978-0156628709,Mrs Dalloway,,823.912 1995",
  ]
}

test "a long number that isn't just a shelf mark is still left out of the copied list" {
  tab = open_with("Emma\t9780141439587\t978.0.14.143958.8\t0 14 14395 0\t978.014 143958 8", "")
  expect copy_of(tab, "request")
    == "978-0141439587 — Emma — [number left out] · [number left out] · [number left out]"
}

test "a shelf mark that shares the title's cell reaches the borrowing list" {
  tab = open_with("Sapiens,9780062316097", "Sapiens: A History, 909.1 HAR,9780062316097")
  open_shelf(tab, "borrow")
  expect tab.texts(css(".at-library")) == ["Sapiens: A History, 909.1 HAR"]
  expect copy_of(tab, "borrow") == "978-0062316097 — Sapiens — Sapiens: A History, 909.1 HAR"
}

test "a title that was typed with commas and spaces is exported whole, from either list" {
  tab = open_with(
    "Fahrenheit 451, 1953, 249 pp, 9781451673319\n9780451524935",
    "1984, 823.912 ORW,9780451524935",
  )
  expect copy_of(tab, "request") == "978-1451673319 — Fahrenheit 451, 1953, 249 pp"
  expect csv_of(tab, "request") == [`978-1451673319,"Fahrenheit 451, 1953, 249 pp",,`]

  expect copy_of(tab, "borrow") == "978-0451524935 — 1984, 823.912 ORW"
  expect csv_of(tab, "borrow") == [`978-0451524935,"1984, 823.912 ORW",,`]
}

test "a number that's grouped by bare commas, or by spaces alone, is still left out" {
  tab = open_with("Emma\t9780141439587\t978,014,14395,8\t0 14 14395 0", "")
  expect copy_of(tab, "request") == "978-0141439587 — Emma — [number left out] · [number left out]"
}

test "a Library of Congress call number reaches both exports whole" {
  set_time_limit(120s)
  heading = each("Title,Call Number,ISBN\n", "")
  tab = open_with(
    "Emma,9780141439587",
    "{heading}Emma,PR4034.E5 2003,9780141439587\nDelta Wedding,PS3545.E6 D4,9780156252805",
  )
  expect tab.count(css(".caution")) == 0
  expect copy_of(tab, "borrow") == "978-0141439587 — Emma — PR4034.E5 2003"
  expect csv_of(tab, "borrow") == ["978-0141439587,Emma,,PR4034.E5 2003"]
}

test "a call number gets no card, and a spreadsheet's scientific notation still does" {
  tab = open_with("Emma,PR4034.E5 2003,9780141439587\nCirce,1.E+13\nNight,9.78014E12", "")
  expect counts(tab) == "2 0 1"
  expect tab.texts(css(".entry header .badge")) == ["Rounded", "Rounded"]
  expect tab.texts(css(".source")) == ["Line 2 · 1.E+13", "Line 3 · 9.78014E12"]
  expect copy_of(tab, "request") == "978-0141439587 — Emma — PR4034.E5 2003"
}

test "with no heading, a quoted cell keeps its commas unless it has a book number" {
  tab = open_with(
    """
      "Eats,Shoots",Lynne Truss,9781592400874
      "Emma,Jane Austen,9780141439587"
      """,
    "",
  )
  expect copy_of(tab, "request") == """
    978-1592400874 — Eats,Shoots — Lynne Truss
    978-0141439587 — Emma — Jane Austen
    """
}

test "both exports are in the reading list's order, however the table is sorted" {
  tab = open_with("Night,9780374500016\nCirce,9780316556347\nEmma,9780141439587", "")
  open_shelf(tab, "request")
  tab.click(css("th button", text: "Title"))
  expect tab.texts(css(".title")) == ["Circe", "Emma", "Night"]
  expect copy_of(tab, "request")
    == "978-0374500016 — Night\n978-0316556347 — Circe\n978-0141439587 — Emma"
  expect csv_of(tab, "request")
    == ["978-0374500016,Night,,", "978-0316556347,Circe,,", "978-0141439587,Emma,,"]
}

test "a book with no title is Untitled, and only a repaired one is the reader's choice" {
  tab = open_with("141439580\n9780316556347", "")
  expect tab.texts(css(".entry h3")) == ["Untitled"]
  tab.click("Approve 978-0141439587 for line 1")
  open_shelf(tab, "request")
  expect tab.texts(css(".title")) == ["Untitled", "Untitled"]
  expect tab.texts(css(".origin")) == ["line 1 Your choice", "line 2"]
  expect tab.texts(css("th")) == ["Title", "ISBN-13", "ISBN-10", "On your list"]
}
