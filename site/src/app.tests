import test_tabs { css, open_tab }
import ./page_helpers { copy_of, counts, open_shelf }

with test_tabs

test "a first visit shows the example, and what each stage made of it" {
  tab = open_tab("/")
  expect tab.texts(css(".summary")) == ["18 entries", "15 books"]
  expect tab.count(css(".badge", text: "Example")) == 2
  expect tab.texts(css(".outcome")) == [
    "17 numbers found",
    "11 valid, 6 damaged",
    "3 from ten digits to thirteen",
    "6 repairs for you to judge",
  ]
}

test "the stages follow what's pasted" {
  tab = open_tab("/")
  tab.type("Reading list text", "Emma\t0141439580\nPersuasion")
  expect tab.texts(css(".summary")) == ["2 entries", "15 books"]
  expect tab.count(css(".badge", text: "Example")) == 1
  expect tab.texts(css(".outcome")) == [
    "1 number found",
    "1 valid, 0 damaged",
    "1 from ten digits to thirteen",
    "0 repairs for you to judge",
  ]
}

test "every shelf fits a phone" {
  tab = open_tab("/")
  tab.resize(340, 700)
  for shelf in ["borrow", "request", "doubtful"] {
    open_shelf(tab, shelf)
    expect not tab.overflows_horizontally(css("html"))
  }
}

test "no order of clicks and keys makes the page panic" {
  set_time_limit(120s)
  open_tab("/").run_random_steps(60)
}

test "README.md's example runs as shown, from the two lists to the copied results" {
  tab = open_tab("/")
  tab.click("Start with empty lists")
  tab.paste(
    "Reading list text",
    """
      Title,Author,ISBN
      Emma,Jane Austen,141439580
      Circe,Madeline Miller,9.78032E+12
      Night,Elie Wiesel,0374500010
      """,
  )
  tab.paste(
    "Library holdings text",
    """
      Title,Shelf,ISBN
      Emma,FIC AUS,9780141439587
      Circe,FIC MIL,9780316556347
      """,
  )
  expect counts(tab) == "2 0 1"
  tab.click("Approve 978-0141439587 for Emma")
  tab.click("Approve 978-0316556347 for Circe")
  expect counts(tab) == "0 2 1"
  expect copy_of(tab, "borrow") == """
    978-0141439587 — Emma — Jane Austen — FIC AUS
    978-0316556347 — Circe — Madeline Miller — FIC MIL
    """
  expect copy_of(tab, "request") == "978-0374500016 — Night — Elie Wiesel"
}
