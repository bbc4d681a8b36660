// Twins are lines that read the same. They're told apart only by their order, which shifts when one
// of them comes or goes, so two things keep a decision from passing from one to another:
// - `count_alike` goes into their ids, so a decision counts only while there are just as many.
// - `after_edit` then drops the decision, so that no later edit can bring it back on another line.
import ./entries { Entry }
import ./entry_ids
import ./lists { Decisions }

// Counts the entries that have only a title to go by. `stems` has what each entry's id says so far,
// which is the same for twins.
pub fn count_alike(listed: [Entry], stems: [Text]) -> Map<Text, Int> {
  var alike = Map<Text, Int>()
  for at, entry in listed {
    if has_only_its_title(entry) { alike.get_or_insert(stems[at], 0) += 1 }
  }

  alike
}

fn has_only_its_title(entry: Entry) -> Bool {
  entry.number is :missing or (entry.number is :rounded(_) and not entry.label.title.is_empty())
}

// Returns the decisions that outlast a change of the reading list. `reading` is read from `before`.
pub fn after_edit(decisions: Decisions, reading: [Entry], before: Str, after: Str) -> Decisions {
  // An edit never makes a decision, or changes one.
  claim every id, decision in result { decisions.get(id) == decision }

  if decisions.is_empty() { return decisions }
  (was, now) = (before.lines(), after.lines())
  disturbed = disturbed_lines(said_by(was), said_by(now))
  suspect =
    entry_ids.on_lines(decisions.keys(), (was + now).filter(line => disturbed.has(line.trim())))

  // A number with all its digits keeps its place among its twins if the edit came after it.
  untouched = lines_before_edit(was, now)
  safe = Set.of(
    reading
      .filter(entry => entry.line <= untouched and entry.number is not :rounded(_) | :missing)
      .map(entry => entry.id)
  )

  var kept = decisions
  kept.retain((id, _) => safe.has(id) or not suspect.has(id))
  kept
}

fn said_by(lines: [Str]) -> List<Text> {
  lines.map(line => Text(line.trim())).filter(line => not line.is_empty())
}

// Returns the lines with a twin of which one may have been added, deleted or moved.
fn disturbed_lines(was: [Text], now: [Text]) -> Set<Text> {
  claim every line in was + now {
    if has_twin(line, was, now) and was.count_of(line) != now.count_of(line) { result.has(line) }
  }

  // Any other line can be cut and pasted, or edited and put back, and keep its decision.
  claim every line in result { has_twin(line, was, now) }

  (before, after) = (count_lines(was), count_lines(now))
  var suspects = (was + now).filter(line => before.get(line) != after.get(line))

  // Deleting one line and adding another like it can come as a single edit.
  old_order = was.filter(line => before.get(line) == after.get(line))
  new_order = now.filter(line => before.get(line) == after.get(line))
  for at, line in old_order {
    if new_order[at] != line { suspects.push(line) }
  }

  Set.of(suspects.filter(line => (before.get(line) else 0) > 1 or (after.get(line) else 0) > 1))
}

spec fn has_twin(line: Text, was: [Text], now: [Text]) -> Bool {
  was.count_of(line) > 1 or now.count_of(line) > 1
}

fn count_lines(lines: [Text]) -> Map<Text, Int> {
  claim every line: Text { (result.get(line) else 0) == lines.count_of(line) }

  var found = Map<Text, Int>()
  for line in lines { found.get_or_insert(line, 0) += 1 }
  found
}

// Where lines repeat, a deletion may have taken any of them. An addition is taken for the last.
fn lines_before_edit(was: [Str], now: [Str]) -> Size {
  shorter = min(was.size, now.size)
  var first = 0, last = 0
  while first < shorter and was[first] == now[first] { first += 1 }
  while last < shorter and was[was.size - 1 - last] == now[now.size - 1 - last] { last += 1 }
  if now.size < was.size { min(first, shorter - last) } else { first }
}
