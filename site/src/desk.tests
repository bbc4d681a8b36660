import json
import test_tabs { BrowserTab, css, open_tab, wait }
import ./isbn { Isbn }
import ./page_helpers { counts, empty_and_paste, open_with, toast_undo }

with test_tabs

const approve_circe = "Approve 978-0316556347 for Circe"

test "the lists and the approvals outlast a reload" {
  tab = open_with("Circe\t316556343", "0316556343")
  tab.click(approve_circe)
  tab.reload()
  expect tab.value("Reading list text") == "Circe\t316556343"
  expect counts(tab) == "0 1 0"
}

test "two tabs keep each other's approvals and edits" {
  (first, second) = (open_tab("/"), open_tab("/"))
  first.click(approve_circe)
  second.click("Approve 978-0385474542 for Things Fall Apart")
  expect counts(first) == "5 7 5" and counts(second) == "5 7 5"
  empty_and_paste(first, "Reading list text", "Emma")
  expect second.value("Reading list text") == "Emma"
}

test "a saved number that has been tampered with isn't listed" {
  tab = open_tab("/")
  tab.click(approve_circe)
  saved = tab.stored(:local, "decisions") else panic("the approval wasn't saved")
  tab.store(:local, "decisions", saved.replace("9780316556347", "9780316556348"))
  tab.reload()
  expect counts(tab) == "7 6 4"
}

test "the page still works when nothing can be saved" {
  tab = open_tab("/")
  tab.set_storage_full(true)
  empty_and_paste(tab, "Reading list text", "Circe\t316556343\nEmma\t141439580")
  tab.click(approve_circe)
  tab.click("Approve 978-0141439587 for Emma")
  expect counts(tab) == "0 2 0"
}

test "an approval that an earlier version saved doesn't fill a rounded number with zeros" {
  tab = open_with("The Blind Assassin,385476000", "The Blind Assassin,0385475721")
  tab.click("Approve 978-0385475723 for The Blind Assassin")
  saved = tab.stored(:local, "decisions") else panic("the approval wasn't saved")

  // This is what the button for lost zeros once saved for that line.
  tab.store(:local, "decisions", saved.replace("9780385475723", "9780385476003"))
  tab.reload()
  expect counts(tab) == "1 0 0"
  tab.click("Approve 978-0385475723 for The Blind Assassin")
  expect counts(tab) == "0 1 0"
}

test "whatever was saved, a rounded number's zeros are only requested if the reader typed them" {
  set_time_limit(120s)
  tab = open_with("", "")
  rounded: List<(Text, Isbn)> = [
    ("385476000", "9780385476003"),
    ("3.85476E+08", "9780385476003"),
    ("978-0-33-000000-0", "9780330000000"),
    ("9.78033E+12", "9780330000000"),
  ]
  for (written, filled) in rounded {
    choices: List<Decision> = [
      :approved(filled),
      :typed(filled),
      :approved("9780141439587"),
      :set_aside,
    ]
    text = List.filled_by(choices.size, at => "Book {at},{written}").join("\n")
    saved = Map.of(entries.read(text), entry => (entry.id, choices[entry.line - 1]))
    tab.type("Reading list text", text)
    tab.store(:local, "decisions", json.encode(saved))
    expect tab.texts(css(".doubtful .spine")) == ["Book 0"]
    expect tab.texts(css(".request .spine")) == ["Book 1", "Book 2"]
  }
}

test "starting afresh empties everything, and can be undone" {
  tab = open_tab("/")
  tab.click(approve_circe)
  tab.double_click("Start with empty lists")
  expect counts(tab) == "0 0 0" and tab.value("Library holdings text") == ""
  expect tab.is_visible("Paste a reading list above, and any damaged numbers will turn up here.")
  tab.click(toast_undo())
  expect counts(tab) == "6 7 4"
  tab.click("Load the example")
  expect counts(tab) == "7 6 4"
}

test "F8 goes to the Undo, and Enter presses it" {
  tab = open_with("Emma,9780141439587", "")
  tab.click("Start with empty lists")
  tab.press("f8")
  expect tab.is_focused(toast_undo())
  tab.press("enter")
  expect tab.value("Reading list text") == "Emma,9780141439587" and counts(tab) == "0 0 1"
}

test "Undo goes away before it could erase a new list" {
  tab = open_tab("/")
  tab.click("Start with empty lists")
  expect tab.is_focused("Reading list text") and tab.is_visible("Undo")
  tab.paste("Reading list text", "0141439580")
  expect not tab.is_visible("Undo")
}

// The next Undo only comes after a moment.
fn undo_and_wait(tab: BrowserTab) {
  tab.click(toast_undo())
  wait(1s)
}

test "loading the example twice can be undone, back to the reader's own list" {
  tab = open_with("Emma\t0141439580", "")
  tab.click("Load the example")
  tab.click("Load the example")
  undo_and_wait(tab)
  undo_and_wait(tab)
  expect tab.value("Reading list text") == "Emma\t0141439580"
}

test "pressing Tab on the way to Undo doesn't take it away" {
  tab = open_with("Emma\t0141439580", "")
  tab.click("Start with empty lists")
  tab.press("tab")
  undo_and_wait(tab)
  expect tab.value("Reading list text") == "Emma\t0141439580"
}

fn work_in(tab: BrowserTab) -> List<Text> {
  [tab.value("Reading list text"), tab.value("Library holdings text"), counts(tab)]
}

test "after any two replacements, each Undo goes back by one, as far as the reader's own work" {
  set_time_limit(300s)
  tab = open_with("Circe\t316556343", "0316556343")
  tab.add_file("club.csv", "text/csv", "Emma,0141439580")
  tab.click(approve_circe)
  var earlier = List<List<Text>>()
  for step in [each("clear", "example", "file"), each("clear", "example", "file")] {
    earlier.push(work_in(tab))
    match step {
      "clear" => tab.click("Start with empty lists")
      "example" => tab.click("Load the example")
      else => tab.drop_files("Reading list text", ["club.csv"])
    }
  }

  for work in reverse earlier {
    undo_and_wait(tab)
    expect work_in(tab) == work
  }

  expect tab.count(css(".toast")) == 0
}

test "an Undo never goes back past work that the reader did in between" {
  tab = open_with("Emma\t0141439580", "")
  tab.click("Load the example")
  tab.click(approve_circe)
  tab.click("Start with empty lists")
  undo_and_wait(tab)
  expect counts(tab) == "6 7 4" and tab.count(css(".toast")) == 0
}

test "a double click on Undo goes back by just one" {
  tab = open_with("Emma\t0141439580", "")
  tab.click("Load the example")
  tab.click("Start with empty lists")
  tab.double_click(toast_undo())
  wait(1s)
  expect counts(tab) == "7 6 4" and tab.is_visible("Loaded the example.")
}

test "Undo goes away before it could erase another tab's work" {
  (first, second) = (open_tab("/"), open_tab("/"))
  first.click("Load the example")
  expect first.count(css(".toast")) == 1
  second.click(approve_circe)
  expect counts(first) == "6 7 4" and first.count(css(".toast")) == 0
}
