import random
import test_tabs { css }
import ./page_helpers { edit_in_one_step, open_with }

with test_tabs

// An approval that's `in_doubt` may count or not, but only on its own line.
type Standing = open | approved | in_doubt
data Line { text: Text, standing: Standing }

const short = "Poems,140424474"
const untitled = "9.78014E+12"
const other = "Plays,9.78014E+12"

// Says what becomes of the other lines' approvals when one with this text comes or goes.
fn disturb(edit lines: List<Line>, text: Str) {
  for edit line in lines {
    if line.standing is :open { continue }
    if line.text == text {
      line.standing = if text == short { :in_doubt } else { :open }
    } else if line.text == untitled {
      line.standing = :in_doubt
    }
  }
}

test "through any edits and reloads, just the lines that the reader approved are stamped" {
  set_time_limit(300s)
  kind = each("Poems,9.78014E+12", "Poems", short, untitled)
  tab = open_with("", "Poems,Keats,9780140424478")
  var rng = random.new(1), lines = List<Line>(), cut = Map<Text, Standing>()
  for step in 1..=60 {
    var at = rng.below(lines.size + 1)
    if lines.get(at)?.standing == :open and rng.below(2) == 0 {
      tab.click(css(".entry:nth-child({at + 1}) > .offer .approve"))
      lines[at].standing = :approved
      continue
    }

    if at < lines.size and rng.below(4) < lines.size {
      gone = lines.remove(at)
      disturb(edit lines, gone.text)

      // A line with no twin may have been cut, to be pasted somewhere else.
      if lines.all(line => line.text != gone.text) { cut[gone.text] = gone.standing }
    } else {
      text = if rng.below(3) == 0 { other } else { kind }

      // Next to its twins, a new line can only be taken for the last of them.
      while lines.get(at)?.text == text { at += 1 }
      disturb(edit lines, text)
      var standing = cut.swap_remove(text) else :open
      if text == untitled and standing is :approved { standing = :in_doubt }
      lines.insert(at, Line { text, standing })
    }

    edit_in_one_step(tab, "Reading list text", lines.map(line => line.text).join("\n"))
    if step % 20 == 0 { tab.reload() }
    stamped =
      tab.texts(css(".entry:has(.stamp) .source")).map(source => Text(source.cut_text(" · ").0))
    for index, line in lines {
      if line.standing is not :in_doubt {
        expect stamped.has("Line {index + 1}") == (line.standing is :approved)
      }
    }
  }
}
