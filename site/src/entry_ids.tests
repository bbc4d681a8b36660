import test_tabs { css }
import ./columns { Role }
import ./entries { read }
import ./page_helpers { copy_of, counts, open_with }
import ./sheet_helpers { Sheet }

test "an entry keeps its id when it moves, but not when it's changed" {
  id = read("Emma\t9.78014E+12")[0].id
  expect read("Persuasion\nEmma\t9.78014E+12")[1].id == id
  expect read(each("Emma\t9.78015E+12", "Persuasion\t9.78014E+12"))[0].id != id
}

test "entries that read the same have different ids" {
  entries = read(each("Poems\t9.78014E+12\nPoems\t9.78014E+12", "9.78E+12 9.78E+12", "Emma\nEmma"))
  expect entries[0].id != entries[1].id
}

test "a rounded number with no title has another id on another list" {
  expect read("9.78014E+12\n0451524934")[0].id != read("9.78014E+12\n0061120081")[0].id
}

test "a number that's still read has the id that its decision was saved under" {
  (text, id) = each(
    ("Title,ISBN\nEmma,141439580", "Emma,141439580\n141439580\n1"),
    ("Title,ISBN\nEmma,\nEmma,", "Emma,\n2 alike\n1"),
    ("Author,Title,ISBN\nAusten,,9.78014E+12", "Austen,,9.78014E+12\n9.78014E+12\n1"),
    ("Id,Title,ISBN\n141439580,Emma,141439580", "141439580,Emma,141439580\n141439580\n2"),
    ("ISBN,Shelf\n141439580,0", "141439580,0\n141439580,0\n1"),
  )
  expect read(text, heading: columns.heading_of(text))[0].id == id
}

test "under any choices, an id belongs to the same number in the same place" (
  one: Sheet,
  roles: (Role, Role, Role, Role),
) {
  text = one.text()
  by_columns = read(text, heading: one.heading())
  for entry in by_columns {
    for unheaded in read(text) {
      expect (entry.id == unheaded.id) == (place_of(entry) == place_of(unheaded))
    }

    for other in read(text, heading: Sheet { ..one, roles }.heading()) {
      expect entry.id != other.id or place_of(entry) == place_of(other)
    }
  }
}

test "switching a column between Note and Ignore changes no number and no id" (drawn: Sheet) {
  column = each(0..4)
  var heading = drawn.heading()
  heading.columns = columns.choose(heading.columns, column, :note)
  noted = read(drawn.text(), heading: heading)
  heading.columns = columns.choose(heading.columns, column, :ignore)
  ignored = read(drawn.text(), heading: heading)

  // Only a row that has nothing else to say loses its entry.
  kept = noted.filter(
    entry => entry.number is not :missing or ignored.any(other => other.line == entry.line)
  )
  expect kept.map(entry => (entry.id, place_of(entry)))
    == ignored.map(entry => (entry.id, place_of(entry)))
}

test "saved decisions count under each shape of id" with test_tabs {
  reading = """
    Title,Id,ISBN
    Emma,7,141439580
    ,8,9.78032E+12
    Night,9,
    Night,9,
    Dune,9780441013593,
    """
  tab = open_with(reading, "Circe,9780316556347")
  expect counts(tab) == "5 0 0"

  fingerprint = "d81c7d9494ecf7608a8b974f51713ffc2e0d3b253a58bd0e69dcd1e68acd8889"
  saved = `{"Emma,7,141439580\n141439580\n1":{"approved":"9780141439587"},`
    + `",8,9.78032E+12\n9.78032E+12\n`
    + fingerprint
    + `\n1":{"approved":"9780316556347"},`
    + `"Night,9,\n2 alike\n2":"set_aside",`
    + `"Dune,9780441013593,\n\n1\nby column":{"typed":"9780441013593"}}`
  tab.store(:local, "decisions", saved)
  tab.reload()
  expect counts(tab) == "1 1 2"
  expect tab.texts(css(".stamp")) == ["Approved", "Approved", "Set aside", "Corrected"]
  expect tab.texts(css(".entry:not(:has(.stamp)) .source")) == ["Line 4"]
}

test "an approval that was saved for a line still counts when that's read as a row" with test_tabs {
  tab = open_with("Circe\t316556343", "")
  tab.click("Approve 978-0316556347 for Circe")
  saved = tab.stored(:local, "decisions") else panic("the approval wasn't saved")
  tab.store(:local, "decisions", saved.replace(`Circe\t`, "Miller,Circe,4155550105,"))
  tab.type("Reading list text", "Author,Title,Phone,ISBN\nMiller,Circe,4155550105,316556343")
  expect copy_of(tab, "request") == "978-0316556347 — Circe — Miller"
}
