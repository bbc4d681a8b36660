import ./entries
import ./lists

const wanted: Isbn = "9780486282114"
const held: Isbn = "9780141439471"

type Form = thirteen | ten | zeros_dropped | rounded | blank
type Choice = untouched | approved | typed | replaced | set_aside
type Lines = List<(Form, Choice)> where it.size <= 5

table written(form: Form) -> Str {
  :thirteen      => "9780486282114"
  :ten           => "0486282112"
  :zeros_dropped => "486282112"
  :rounded       => "9.78049E+12"
  :blank         => ""
}

test "however a line came to ask for a title that's held, it's warned about once" (lines: Lines) {
  reading = entries.read(lines.map(line => "Frankenstein\t{written(line.0)}").join("\n"))
  var decisions: Decisions = Map()
  for at, entry in reading {
    match lines[at].1 {
      :replaced => decisions[entry.id] = :approved(held)
      // An intact number has no card on which to do the others.
      _ if entry.number is :intact(_, _) => continue
      :approved => decisions[entry.id] = :approved(wanted)
      :typed => decisions[entry.id] = :typed(wanted)
      :set_aside => decisions[entry.id] = :set_aside
      :untouched => continue
    }
  }

  catalog = Catalog("Frankenstein\t{held}")
  misses = find(reading, decisions, catalog)
  warned = misses.filter(miss => miss.lead is :held(guess) and guess.book == held)
  expect warned.flat_map(miss => miss.named)
    == (lists.sort(reading, decisions, catalog).request.get(wanted) else [])

  // With no card, this is the only place where a replacement can be undone.
  expect misses.filter(miss => miss.lead is :replaced_by(_)).flat_map(miss => miss.named)
    == reading.filter(entry => entry.number is :intact(_, _) and decisions.has(entry.id))
}
