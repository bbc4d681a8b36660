import ./columns

const poems = "Poems,9.78014E+12"
const short = "Circe,316556343"

// Decides on one line of the first list, and returns the lines of the last on which that counts.
// `heading` has the choices of columns while the edits are made.
fn decided_after(line: Size, lists: [List<Str>], heading: columns.Heading? = none) -> List<Size> {
  texts = lists.map(lines => lines.join("\n"))
  var decisions: Decisions = Map()
  for entry in entries.read(texts[0], heading: columns.heading_of(texts[0])) {
    if entry.line == line { decisions[entry.id] = :set_aside }
  }

  for at in 1..texts.size {
    decisions =
      after_edit(decisions, entries.read(texts[at - 1], heading: heading), texts[at - 1], texts[at])
  }

  last = texts[texts.size - 1]
  entries.read(last, heading: columns.heading_of(last))
    .filter(entry => decisions.has(entry.id))
    .map(entry => entry.line)
}

test "a decision doesn't come back when a twin goes as it came, or comes as it went" {
  line = each(poems, "Poems", "9.78014E+12", short, "9.78014E+12 ".repeat(51))
  expect decided_after(1, [[line], [line, "Emma", line], ["Emma", line], [line]]) == []
  expect decided_after(1, [[line, line], [line], [line, line]]) == []
  expect decided_after(1, [[line, line], [], [line, line]]) == []
  expect decided_after(1, [[line], [], [line, line], [line]]) == []
  expect decided_after(1, [[line, "Emma", line], ["Emma", line, line]]) == []
}

test "a line with no twin keeps its decision when it's cut and pasted, or edited and put back" {
  line = each(poems, "Poems", short)
  expect decided_after(1, [[line, "Emma"], ["Emma"], ["Emma", line]]) == [2]
  expect decided_after(1, [[line], ["{line}!"], [line]]) == [1]
}

test "twins keep their decisions when other lines come, go or change, on both sides at once" {
  line = each(poems, "Poems", short)
  lists: List<List<Str>> = [
    ["Emma", line, "", line, "Dune"],
    ["", "Emma!", "Emma!", line, line, "Night"],
  ]
  expect decided_after(2, lists) == [4] and decided_after(4, lists) == [5]
}

test "a number with all its digits keeps its decision if a twin comes or goes below it" {
  expect decided_after(1, [[short], [short, short]]) == [1]
  expect decided_after(1, [[short, "Emma", short], [short, "Emma"]]) == [1]
  expect decided_after(2, [["Emma", short], [short, "Emma", short]]) == []
}

test "a decision lapses even while its column is ignored" {
  (names, row) = ("Title,ISBN,Notes", each("Poems,9.78014E+12,", ",,ask"))
  var heading = columns.heading_of(names) else panic("it is one")
  for column in 1..3 {
    heading.columns = columns.choose(heading.columns, column, :ignore)
  }

  expect decided_after(2, [[names, row, row], [names, row, row, ""]], heading) == [2]
  expect decided_after(2, [[names, row, row], [names, row], [names, row, row]], heading) == []
}

test "a decision that had lapsed when an earlier version saved it doesn't come back" {
  (one, two) = (poems, "{poems}\n{poems}")
  (decided, saved) = each((one, two), (two, one))
  decisions: Decisions = Map.of(entries.read(decided), entry => (entry.id, :set_aside))
  expect after_edit(decisions, entries.read(saved), saved, decided).is_empty()
}
