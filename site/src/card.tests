import test_tabs { css, open_tab }
import ./page_helpers { counts, open_shelf, open_with }

with test_tabs

const penguins = "Emma\t9780141439587\nJane Eyre\t0141441143"

test "each of the example's damaged entries has a card that names the damage" {
  tab = open_tab("/")
  expect tab.texts(css(".entry header .badge")) == [
    "Rounded", "Too short", "Fails its check", "Fails its check", "Too short", "Rounded",
    "No number",
  ]
  expect tab.texts(css(".source"))[0] == "Line 2 · Charlotte Brontë · 9.78014E+12"
}

test "a repair shows what it changes, waits for approval and can be undone" {
  tab = open_with("Emma\t9780141493587", penguins)
  expect tab.texts(css(".changed .was")) == ["9", "3"]
  expect tab.texts(css(".changed .now")) == ["3", "9"]
  expect tab.is_visible("Two digits have changed places.")
  expect counts(tab) == "1 0 0"

  tab.click("Approve 978-0141439587 for Emma")
  expect counts(tab) == "0 1 0"
  expect tab.texts(css(".fate")) == ["978-0141439587 is on your borrowing list."]
  expect tab.is_visible("All settled. Your lists are ready on the other two shelves.")
  expect tab.is_focused(css(".entry"))

  tab.click("Undo Emma")
  expect counts(tab) == "1 0 0"
}

test "a double click settles just the card that it began on" {
  tab = open_tab("/")
  tab.double_click("Approve 978-0385474542 for Things Fall Apart")
  expect counts(tab) == "6 6 5"
  expect tab.texts(css(".fate")) == ["978-0385474542 is among your purchase suggestions."]
  expect tab.is_visible("1 of 7 settled.") and tab.is_visible("5 repairs for you to judge")
}

test "a rounded number's other possibilities are marked, and can be chosen" {
  tab = open_with("Jane Eyre\t9.78014E+12", penguins)
  tab.click(css(".entry summary", text: "1 other possibility"))
  expect tab.texts(css(".holding"))
    == ["The library has Jane Eyre", "The library has Emma Different title"]
  tab.click("Approve 978-0141439587 for Jane Eyre")
  open_shelf(tab, "borrow")
  expect tab.texts(css(".thirteen")) == ["978-0141439587"]
  expect tab.texts(css(".at-library")) == ["Emma"]
}

test "lost digits stay lost when no holding fits, and the entry can be set aside" {
  tab = open_with(each("9.78033E+12", "9780330000000"), penguins)
  expect tab.texts(css(".tile")).join("") == "978033???????"
  expect tab.count(css(".approve")) == 0 and counts(tab) == "1 0 0"
  tab.click("Set aside line 1")
  expect counts(tab) == "0 0 0" and tab.is_visible("This entry is on neither list.")
}

test "an approval follows its line, and doesn't pass to another with the same digits" {
  tab = open_with("Emma\t9.78014E+12", penguins)
  tab.click("Approve 978-0141439587 for Emma")
  tab.type("Reading list text", "Jane Eyre\t9.78014E+12\nEmma\t9.78014E+12")
  expect tab.texts(css(".doubtful .spine")) == ["Jane Eyre"]
  expect tab.texts(css(".borrow .spine")) == ["Emma"]
}

test "a card says so when more holdings fit than it shows" {
  candidates = List.filled_by(150, n => "9780141439{n + 100}")
  tab = open_with("9.78E+12", candidates.filter(text => isbn.is_valid_thirteen(text)).join("\n"))
  tab.click(css(".entry summary", text: "11 other possibilities"))
  expect tab.is_visible("In all, 15 holdings fit these digits, which is too many to show.")
}

test "a card with no number speaks of ISBN columns just when its line is a row" {
  on_line = "There's nothing like an ISBN on this line."
  on_row = "There's nothing like an ISBN in this row's ISBN columns."
  explanation = css(".entry > header + p")
  tab = open_with("Circe\n\nPiranesi,Susanna Clarke,Ann's pick", "")
  expect tab.texts(explanation) == [on_line, on_line]

  tab.type("Reading list text", "Title,Author,ISBN\n,Toni Morrison,\nNight,,")
  expect tab.texts(explanation) == [on_row, on_row]

  // The first line is above the heading, and the last has too few cells.
  tab.type("Reading list text", "Our club\nTitle,Code,ISBN\nEmma,9780141439587,\nNight,")
  expect tab.texts(explanation) == [on_line, on_row, on_line]

  // Night keeps its card when it becomes a row.
  tab.type("Reading list text", "Our club\nTitle,ISBN\nNight,")
  expect tab.texts(explanation) == [on_line, on_row]
}

test "a short number that was filled with zeros is rounded, and its guess is the library's copy" {
  tab = open_with("385476000", "The Blind Assassin,0385475721")
  expect tab.texts(css(".entry header .badge")) == ["Rounded"] and counts(tab) == "1 0 0"
  expect tab.is_visible("Rounding took the last 3 digits, and zeros are no substitute.")
  expect tab.count(css(".approve")) == 1 and not tab.screen().contains("lost leading zeros")
  tab.click("Approve 978-0385475723 for line 1")
  expect counts(tab) == "0 1 0" and tab.texts(css(".borrow .spine")) == ["The Blind Assassin"]
}

test "with no holding to fit it, such a number has no guess, and the button for zeros leaves it" {
  tab = open_with("385476000", "")
  expect tab.count(css(".approve")) == 0 and counts(tab) == "1 0 0"

  tab.type("Reading list text", "385476000\n385475721\n141439580")
  tab.click("Approve the 2 that lost leading zeros")
  expect tab.texts(css(".fate .isbn")) == ["978-0385475723", "978-0141439587"]
  expect counts(tab) == "1 0 2"
}

test "thirteen digits that end in seven zeros are rounded even with hyphens, until they're typed" {
  tab = open_with("978-0-33-000000-0", "The Hitchhiker's Guide,9780330258647")
  expect tab.texts(css(".entry header .badge")) == ["Rounded"] and counts(tab) == "1 0 0"
  expect tab.is_visible("Rounding took the last 7 digits, and zeros are no substitute.")
  expect tab.count(css(".approve")) == 1 and tab.is_visible("Approve 978-0330258647 for line 1")

  tab.type("Number for line 1", "978-0-33-000000-0")
  tab.click("Use this number for line 1")
  expect tab.texts(css(".fate")) == ["978-0330000000 is among your purchase suggestions."]
  expect counts(tab) == "0 0 1"
}

test "a number with fewer zeros is read as it's written" {
  tab = open_with("", "")
  open_shelf(tab, "request")
  for written in ["0385476000", "0-385-47600-0", "978-0-385-47600-3"] {
    tab.type("Reading list text", written)
    expect counts(tab) == "0 0 1" and tab.texts(css(".thirteen")) == ["978-0385476003"]
  }

  open_shelf(tab, "doubtful")
  tab.type("Reading list text", "385475721")
  expect tab.texts(css(".entry header .badge")) == ["Too short"]
  tab.click("Approve 978-0385475723 for line 1")
  expect counts(tab) == "0 0 1"
}

test "a guess names the holding that it leads to, and the slip that it undoes" {
  tab = open_with(
    "Emma,9780141449587\nCirce,978031656347\nNight,97803745000166",
    "9780141439587\nCirce,9780316556347\nNight,9780374500016",
  )
  expect counts(tab) == "3 0 0"
  expect tab.texts(css(".holding"))
    == ["The library has this number", "The library has Circe", "The library has Night"]
  expect tab.texts(css(".reason"))
    == ["One digit is different.", "One digit was left out.", "There's one digit too many."]
}
