import test_tabs { css, open_tab }

with test_tabs

test "a first visit shows the example, and what each stage made of it" {
  tab = open_tab("/")
  expect tab.texts(css(".summary")) == ["18 entries", "15 books"]
  expect tab.count(css(".badge", text: "Example")) == 2
  expect tab.texts(css(".outcome")) == [
    "17 numbers found",
    "11 valid, 6 damaged",
    "3 from ten digits to thirteen",
    "6 repairs for you to judge",
  ]
}

test "the stages follow what's pasted" {
  tab = open_tab("/")
  tab.type("Reading list text", "Emma\t0141439580\nPersuasion")
  expect tab.texts(css(".summary")) == ["2 entries", "15 books"]
  expect tab.count(css(".badge", text: "Example")) == 1
  expect tab.texts(css(".outcome")) == [
    "1 number found",
    "1 valid, 0 damaged",
    "1 from ten digits to thirteen",
    "0 repairs for you to judge",
  ]
}
