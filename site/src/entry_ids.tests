import ./columns { Role }
import ./entries { read }
import ./sheet_helpers { Sheet }

test "an entry keeps its id when it moves, but not when it's changed" {
  id = read("Emma\t9.78014E+12")[0].id
  expect read("Persuasion\nEmma\t9.78014E+12")[1].id == id
  expect read(each("Emma\t9.78015E+12", "Persuasion\t9.78014E+12"))[0].id != id
}

test "entries that read the same have different ids" {
  entries = read(each("Poems\t9.78014E+12\nPoems\t9.78014E+12", "9.78E+12 9.78E+12", "Emma\nEmma"))
  expect entries[0].id != entries[1].id
}

test "a rounded number with no title has another id on another list" {
  expect read("9.78014E+12\n0451524934")[0].id != read("9.78014E+12\n0061120081")[0].id
}

type Picks = List<u8> where it.size <= 8

// None of these says which book it is, so two that read the same may be different books.
const vague_lines: List<Text> = [
  "Poems\t9.78014E+12", "Poems\t9780140000000", "Poems", "Plays\t9.78014E+12", "9.78014E+12",
]

test "adding or deleting a line never gives one line another's decision" (picks: Picks) {
  lines = picks.map(pick => vague_lines[Int(pick) % vague_lines.size])
  longer = read(lines.join("\n"))
  for gone in 0..lines.size {
    for at, entry in read((lines[..gone] + lines[gone + 1..]).join("\n")) {
      own = if at < gone { at } else { at + 1 }
      for other, rival in longer { expect other == own or rival.id != entry.id }

      // A titled line only loses its decision when a twin comes or goes.
      if lines[own] != lines[gone] and entry.label.title != "" { expect entry.id == longer[own].id }
    }
  }
}

test "a number that's still read has the id that its decision was saved under" {
  (text, id) = each(
    ("Title,ISBN\nEmma,141439580", "Emma,141439580\n141439580\n1"),
    ("Title,ISBN\nEmma,\nEmma,", "Emma,\n2 alike\n1"),
    ("Author,Title,ISBN\nAusten,,9.78014E+12", "Austen,,9.78014E+12\n9.78014E+12\n1"),
    ("Id,Title,ISBN\n141439580,Emma,141439580", "141439580,Emma,141439580\n141439580\n2"),
    ("ISBN,Shelf\n141439580,0", "141439580,0\n141439580,0\n1"),
  )
  expect read(text, heading: columns.heading_of(text))[0].id == id
}

test "under any choices, an id belongs to the same number in the same place" (
  one: Sheet,
  roles: (Role, Role, Role, Role),
) {
  text = one.text()
  by_columns = read(text, heading: one.heading())
  for entry in by_columns {
    for unheaded in read(text) {
      expect (entry.id == unheaded.id) == (place_of(entry) == place_of(unheaded))
    }

    for other in read(text, heading: Sheet { ..one, roles }.heading()) {
      expect entry.id != other.id or place_of(entry) == place_of(other)
    }
  }
}

test "switching a column between Note and Ignore changes no number and no id" (drawn: Sheet) {
  column = each(0..4)
  var heading = drawn.heading()
  heading.columns = columns.choose(heading.columns, column, :note)
  noted = read(drawn.text(), heading: heading)
  heading.columns = columns.choose(heading.columns, column, :ignore)
  ignored = read(drawn.text(), heading: heading)

  // Only a row that has nothing else to say loses its entry.
  kept = noted.filter(
    entry => entry.number is not :missing or ignored.any(other => other.line == entry.line)
  )
  expect kept.map(entry => (entry.id, place_of(entry)))
    == ignored.map(entry => (entry.id, place_of(entry)))
}

test "deleting a row never gives another its decision, unless they have the same digits" (
  drawn: Sheet,
) {
  rows = drawn.cells()
  longer = read(drawn.text(), heading: drawn.heading())
  for gone in 0..rows.size {
    for entry in read(drawn.text_of(rows[..gone] + rows[gone + 1..]), heading: drawn.heading()) {
      own = if entry.line < gone + 2 { entry.line } else { entry.line + 1 }
      for rival in longer {
        expect rival.id != entry.id
          or rival.line == own
          or entry.number is not :rounded(_) | :missing
        expect rival.id != entry.id or rival.number == entry.number
      }
    }
  }
}
