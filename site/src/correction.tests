import test_tabs { css, open_tab }
import ./page_helpers { counts, open_with }

with test_tabs

test "a typed number is checked, and listed in its new form" {
  tab = open_tab("/")
  expect tab.is_disabled("Use this number for Piranesi")
  for (typed, reason) in [
    ("1635575631", "The check digit doesn't agree"),
    ("9780330000000", "That looks rounded."),
    ("141439580", "It has only 9 digits."),
    ("163557563X 0141439580", "Type one ISBN"),
    ("no idea", "Type one ISBN"),
  ] {
    tab.type("Number for Piranesi", typed)
    expect tab.count(css(".refusal")) == 0
    tab.press("enter")
    expect tab.has_text(css(".refusal"), reason) and counts(tab) == "7 6 4"
  }

  tab.type("Number for Piranesi", "ISBN 1-63557-563-x")
  tab.click("Use this number for Piranesi")
  expect tab.texts(css(".fate")) == ["978-1635575637 is among your purchase suggestions."]
  expect counts(tab) == "6 6 5"
}

test "a half-typed number stays with its own card when the list changes" {
  tab = open_with("Emma", "")
  tab.type("Number for Emma", "01414")
  tab.press_in("Reading list text", "home")
  tab.paste("Reading list text", "Circe\n")
  expect (tab.value("Number for Circe"), tab.value("Number for Emma")) == ("", "01414")
}

test "a typed number with a stray space is still its own book" {
  tab = open_with("Emma", "9798886451016\n9781940301129")
  tab.type("Number for Emma", "979- 8886451016")
  tab.click("Use this number for Emma")
  expect tab.texts(css(".fate")) == ["979-8886451016 is on your borrowing list."]
  expect counts(tab) == "0 1 0"
}
