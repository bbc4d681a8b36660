import random
import test_tabs { BrowserTab, css, open_tab }
import ./columns
import ./page_helpers { counts, edit_in_one_step, open_with, toast_undo }
import ./sheet_helpers { Sheet }

const poems = "Poems,9.78014E+12"
const short = "Circe,316556343"

// Decides on one line of the first list, and returns the lines of the last on which that counts.
// `heading` has the choices of columns while the edits are made.
fn decided_after(line: Size, lists: [List<Str>], heading: columns.Heading? = none) -> List<Size> {
  texts = lists.map(lines => lines.join("\n"))
  var decisions: Decisions = Map()
  for entry in entries.read(texts[0], heading: columns.heading_of(texts[0])) {
    if entry.line == line { decisions[entry.id] = :set_aside }
  }

  for at in 1..texts.size {
    decisions =
      after_edit(decisions, entries.read(texts[at - 1], heading: heading), texts[at - 1], texts[at])
  }

  last = texts[texts.size - 1]
  entries.read(last, heading: columns.heading_of(last))
    .filter(entry => decisions.has(entry.id))
    .map(entry => entry.line)
}

test "a decision doesn't come back when a twin goes as it came, or comes as it went" {
  line = each(poems, "Poems", "9.78014E+12", short, "9.78014E+12 ".repeat(51))
  expect decided_after(1, [[line], [line, "Emma", line], ["Emma", line], [line]]) == []
  expect decided_after(1, [[line, line], [line], [line, line]]) == []
  expect decided_after(1, [[line, line], [], [line, line]]) == []
  expect decided_after(1, [[line], [], [line, line], [line]]) == []
  expect decided_after(1, [[line, "Emma", line], ["Emma", line, line]]) == []
}

test "a line with no twin keeps its decision when it's cut and pasted, or edited and put back" {
  line = each(poems, "Poems", short)
  expect decided_after(1, [[line, "Emma"], ["Emma"], ["Emma", line]]) == [2]
  expect decided_after(1, [[line], ["{line}!"], [line]]) == [1]
}

test "twins keep their decisions when other lines come, go or change, on both sides at once" {
  line = each(poems, "Poems", short)
  lists: List<List<Str>> = [
    ["Emma", line, "", line, "Dune"],
    ["", "Emma!", "Emma!", line, line, "Night"],
  ]
  expect decided_after(2, lists) == [4] and decided_after(4, lists) == [5]
}

test "a number with all its digits keeps its decision if a twin comes or goes below it" {
  expect decided_after(1, [[short], [short, short]]) == [1]
  expect decided_after(1, [[short, "Emma", short], [short, "Emma"]]) == [1]
  expect decided_after(2, [["Emma", short], [short, "Emma", short]]) == []
}

test "a decision lapses even while its column is ignored" {
  (names, row) = ("Title,ISBN,Notes", each("Poems,9.78014E+12,", ",,ask"))
  var heading = columns.heading_of(names) else panic("it is one")
  for column in 1..3 {
    heading.columns = columns.choose(heading.columns, column, :ignore)
  }

  expect decided_after(2, [[names, row, row], [names, row, row, ""]], heading) == [2]
  expect decided_after(2, [[names, row, row], [names, row], [names, row, row]], heading) == []
}

test "a decision that had lapsed when an earlier version saved it doesn't come back" {
  (one, two) = (poems, "{poems}\n{poems}")
  (decided, saved) = each((one, two), (two, one))
  decisions: Decisions = Map.of(entries.read(decided), entry => (entry.id, :set_aside))
  expect after_edit(decisions, entries.read(saved), saved, decided).is_empty()
}

type Picks = List<u8> where it.size <= 8

// None of these says which book it is, so two that read the same may be different books.
const vague_lines: List<Text> = [
  "Poems\t9.78014E+12", "Poems\t9780140000000", "Poems", "Plays\t9.78014E+12", "9.78014E+12",
]

test "adding or deleting a line never gives one line another's decision" (picks: Picks) {
  lines = picks.map(pick => vague_lines[Int(pick) % vague_lines.size])
  longer = entries.read(lines.join("\n"))
  for gone in 0..lines.size {
    for at, entry in entries.read((lines[..gone] + lines[gone + 1..]).join("\n")) {
      own = if at < gone { at } else { at + 1 }
      for other, rival in longer { expect other == own or rival.id != entry.id }

      // A titled line only loses its decision when a twin comes or goes.
      if lines[own] != lines[gone] and entry.label.title != "" { expect entry.id == longer[own].id }
    }
  }
}

test "deleting a row never gives another its decision, unless they have the same digits" (
  drawn: Sheet,
) {
  rows = drawn.cells()
  longer = entries.read(drawn.text(), heading: drawn.heading())
  for gone in 0..rows.size {
    for entry in entries.read(
      drawn.text_of(rows[..gone] + rows[gone + 1..]),
      heading: drawn.heading(),
    ) {
      own = if entry.line < gone + 2 { entry.line } else { entry.line + 1 }
      for rival in longer {
        expect rival.id != entry.id
          or rival.line == own
          or entry.number is not :rounded(_) | :missing
        expect rival.id != entry.id or rival.number == entry.number
      }
    }
  }
}

test "an approval doesn't pass to a line that reads the same when its own is deleted"
    with test_tabs {
  tab = open_with(
    "Classics\t9.78014E+12\nClassics\t9.78014E+12",
    "Emma\t9780141439587\nJane Eyre\t0141441143",
  )
  tab.click(css(".entry:first-child > .offer .approve"))
  expect counts(tab) == "1 1 0"
  tab.type("Reading list text", "Classics\t9.78014E+12")
  expect counts(tab) == "1 0 0"
}

const poets = "Selected Poems,Keats,9780140424478\nSelected Poems,Yeats,9780141181257"
const selected = "Selected Poems,9.78014E+12"
const emma = "Emma,9780141439587"

fn open_with_keats_approved() -> BrowserTab {
  tab = open_with("{selected}\n{emma}\n{selected}", poets)
  tab.click(css(`.entry:first-child [aria-label^="Approve 978-0140424478"]`))
  expect counts(tab) == "1 1 1"
  tab
}

test "an approval that lapsed with its line doesn't come back when another like it is added"
    with test_tabs {
  tab = open_with_keats_approved()
  edit_in_one_step(tab, "Reading list text", "{emma}\n{selected}")
  expect counts(tab) == "1 0 1"
  if each(false, true) { tab.reload() }
  edit_in_one_step(tab, "Reading list text", "{emma}\n{selected}\n{selected}")
  expect counts(tab) == "2 0 1"
  tab.reload()
  expect counts(tab) == "2 0 1"
}

test "Undo brings back an approval that a cleared or replaced list took away" with test_tabs {
  tab = open_with_keats_approved()
  tab.add_file("club.csv", "text/csv", selected)
  if each(true, false) {
    tab.click("Start with empty lists")
  } else {
    tab.drop_files("Reading list text", ["club.csv"])
    expect counts(tab) == "1 0 0"
  }

  tab.click(toast_undo())
  expect counts(tab) == "1 1 1"
}

test "a file with one such line fewer ends an approval for good, in every tab" with test_tabs {
  (first, second) = (open_with_keats_approved(), open_tab("/"))
  first.add_file("club.csv", "text/csv", "{emma}\n{selected}")
  first.drop_files("Reading list text", ["club.csv"])
  edit_in_one_step(second, "Reading list text", "{emma}\n{selected}\n{selected}")
  expect counts(first) == "2 0 1" and counts(second) == "2 0 1"
}

test "an approval doesn't pass to a line with the same short number either" with test_tabs {
  tab = open_with("Circe,316556343\n{emma}\nCirce,316556343", "")
  tab.click(css(".entry:first-child .approve"))
  edit_in_one_step(
    tab,
    "Reading list text",
    "Circe,316556343\n{emma}\nCirce,316556343\nCirce,316556343",
  )
  expect counts(tab) == "2 0 2"
  edit_in_one_step(tab, "Reading list text", "{emma}\nCirce,316556343\nCirce,316556343")
  expect counts(tab) == "2 0 1"
}

// An approval that's `in_doubt` may count or not, but only on its own line.
type Standing = open | approved | in_doubt
data Line { text: Text, standing: Standing }

const short_poems = "Poems,140424474"
const untitled = "9.78014E+12"
const plays = "Plays,9.78014E+12"

// Says what becomes of the other lines' approvals when one with this text comes or goes.
fn disturb(edit lines: List<Line>, text: Str) {
  for edit line in lines {
    if line.standing is :open { continue }
    if line.text == text {
      line.standing = if text == short_poems { :in_doubt } else { :open }
    } else if line.text == untitled {
      line.standing = :in_doubt
    }
  }
}

test "through any edits and reloads, just the lines that the reader approved are stamped"
    with test_tabs {
  set_time_limit(300s)
  kind = each("Poems,9.78014E+12", "Poems", short_poems, untitled)
  tab = open_with("", "Poems,Keats,9780140424478")
  var rng = random.new(1), lines = List<Line>(), cut = Map<Text, Standing>()
  for step in 1..=60 {
    var at = rng.below(lines.size + 1)
    if lines.get(at)?.standing == :open and rng.below(2) == 0 {
      tab.click(css(".entry:nth-child({at + 1}) > .offer .approve"))
      lines[at].standing = :approved
      continue
    }

    if at < lines.size and rng.below(4) < lines.size {
      gone = lines.remove(at)
      disturb(edit lines, gone.text)

      // A line with no twin may have been cut, to be pasted somewhere else.
      if lines.all(line => line.text != gone.text) { cut[gone.text] = gone.standing }
    } else {
      text = if rng.below(3) == 0 { plays } else { kind }

      // Next to its twins, a new line can only be taken for the last of them.
      while lines.get(at)?.text == text { at += 1 }
      disturb(edit lines, text)
      var standing = cut.swap_remove(text) else :open
      if text == untitled and standing is :approved { standing = :in_doubt }
      lines.insert(at, Line { text, standing })
    }

    edit_in_one_step(tab, "Reading list text", lines.map(line => line.text).join("\n"))
    if step % 20 == 0 { tab.reload() }
    stamped =
      tab.texts(css(".entry:has(.stamp) .source")).map(source => Text(source.cut_text(" · ").0))
    for index, line in lines {
      if line.standing is not :in_doubt {
        expect stamped.has("Line {index + 1}") == (line.standing is :approved)
      }
    }
  }
}
