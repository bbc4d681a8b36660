import test_tabs { css, open_tab }
import ./page_helpers { counts, empty_and_paste, open_with }

with test_tabs

test "the reader is told if her list is being matched against the example, or against nothing" {
  tab = open_tab("/")
  expect tab.count(css(".caution")) == 0
  empty_and_paste(tab, "Reading list text", "0141439580")
  expect tab.is_visible("These are still the example's holdings, and not your library's.")
  tab.type("Library holdings text", "")
  expect tab.is_visible("There are no numbers here yet, so every book looks like one to request.")
}

test "damaged holdings are reported, and their zeros go back only when the reader says so" {
  tab = open_with("9780141439587", "0316556343\n141439580\n9.78045E+12")
  expect counts(tab) == "0 0 1"
  expect tab.texts(css(".caution"))
    == ["2 numbers are damaged, and don't count as held. The first is on line 2."]

  tab.click("Put leading zeros back on 1 number")
  expect tab.value("Library holdings text") == "0316556343\n0141439580\n9.78045E+12"
  expect counts(tab) == "0 1 0"
  expect tab.is_visible("The number on line 3 is damaged, and doesn't count as held.")
}

test "zeros go back on a holding's number, and not on its shelf mark" {
  tab = open_with("Night,Elie Wiesel,9780374500016", "Night,940.5318092 WIE,374500010")
  tab.click("Put leading zeros back on 1 number")
  expect tab.value("Library holdings text") == "Night,940.5318092 WIE,0374500010"
  expect counts(tab) == "0 1 0"
}

test "holdings that were filled with zeros are damaged, and no button rewrites them" {
  tab = open_with("", "The Blind Assassin,385476000\nDune,978-0-33-000000-0")
  expect tab.texts(css(".caution"))
    == ["2 numbers are damaged, and don't count as held. The first is on line 1."]
  expect tab.texts(css(".summary"))[1] == "0 books"
  expect not tab.screen().contains("Put leading zeros back")
}

test "a record's id beside a title and an intact ISBN isn't damaged, and never becomes a book" {
  whole = "61120081,Emma,9780141439587\n123456780,Circe,9780316556347"
  tab = open_with("9780061120084", "{whole}\nNight,374500010\nJane Eyre,141441143,9.78014E+12")
  expect tab.texts(css(".caution"))
    == ["2 numbers are damaged, and don't count as held. The first is on line 3."]

  tab.click("Put leading zeros back on 2 numbers")
  expect tab.value("Library holdings text")
    == "{whole}\nNight,0374500010\nJane Eyre,0141441143,9.78014E+12"
  expect tab.texts(css(".caution")) == [] and counts(tab) == "0 0 1"

  // Either of these would lead to To Kill a Mockingbird, if that were held.
  tab.type("Reading list text", "6.112E+07\n9780061120048")
  expect counts(tab) == "2 0 0" and tab.count(css(".approve")) == 0
}

test "a short number may be a damaged ISBN on a holding with no title, and on the reading list" {
  tab = open_with(
    "61120081,Emma,9780141439587\nNight,374500010\nJane Eyre,141441143",
    "61120081,9780141439587",
  )
  expect tab.is_visible("The number on line 1 is damaged, and doesn't count as held.")
  expect tab.is_visible("Put leading zeros back on 1 number")

  tab.click("Approve the 2 that lost leading zeros")
  expect tab.texts(css(".source"))[0] == "Line 1 · 61120081"
  expect tab.texts(css(".doubtful .spine")) == ["Emma"] and counts(tab) == "1 1 2"
}

test "after the zeros go back, a paste at the end of the holdings starts its own line" {
  tab = open_with("9780374500016\n9780316556347", "9780141439587\n374500010\n")
  tab.click("Put leading zeros back on 1 number")
  tab.press_in("Library holdings text", "control+end")
  tab.paste("Library holdings text", "9780316556347")
  expect tab.value("Library holdings text") == "9780141439587\n0374500010\n9780316556347"
  expect counts(tab) == "0 2 0"
}

test "the button for zeros keeps as many last line breaks as there were" {
  ending = each("\n\n\n", "")
  tab = open_with("", "9780141439587\n374500010{ending}")
  tab.click("Put leading zeros back on 1 number")
  expect tab.value("Library holdings text") == "9780141439587\n0374500010{ending}"
}
