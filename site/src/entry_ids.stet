// Gives each entry the id that the reader's decision about it is saved under. Those decisions are
// in readers' browsers, so an id's shape must not change.
//
// An id has these parts, in this order, with a line break between each and the next.
//
//   line      The entry's line, trimmed. For a line that's a whole list, its fingerprint.
//   number    The number as it's written. An entry with no number has no such part.
//   list      The whole list's fingerprint, if the number is rounded and has no title.
//   twins     "2 alike", if `twins.count_alike` finds that many.
//   turn      Which of the entries that have all the parts above this is, from 1.
//
//   "Emma,141439580\n141439580\n1"
//   "Night,\n2 alike\n2"
//
// A row's entry has the id that it would have if the list had no heading, so that no choice of
// columns can move a decision. If there would be no such entry, its id differs in three ways. The
// line isn't trimmed, the number is "141439580 at 5" or else empty, and "by column" comes last.
//
//   "Dune,9780441013593,\n\n1\nby column"
import codec
import sha256
import ./entries { Entry }
import ./twins

// Returns an id for each of the entries that were read from `text`.
pub fn of(listed: [Entry], text: Str) -> List<Text> {
  claim result.size == listed.size and are_distinct(result)
  claim every id in result { ends_in_a_turn(id) }

  var ids = lines_and_numbers(listed, text.lines())
  add_list(edit ids, listed, text)
  add_twins(edit ids, listed)
  add_turns(edit ids)
  ids
}

// `unheaded` has the entries that the same text would have without its heading.
pub fn under_heading(listed: [Entry], unheaded: [Entry], text: Str) -> List<Text> {
  claim result.size == listed.size and are_distinct(result)

  var id_at = by_place(unheaded, of(unheaded, text))
  var ids = of(listed, text)
  spec own = ids
  for at in 0..ids.size {
    invariant ids.size == own.size and are_distinct(ids[..at])
    invariant every place, id in id_at {
      ends_in_a_turn(id)
        and (every other, rival in id_at { other == place or rival != id })
        and every done in 0..at { ids[done] != id }
    }

    invariant every done in 0..at {
      ends_in_a_turn(ids[done]) or ids[done].bytes == own[done].bytes + "\nby column"
    }

    // Every other id ends in a turn, so one that ends in these words is never taken for it.
    ids[at] = id_at.swap_remove(place_of(listed[at])) else "{ids[at]}\nby column"
  }

  ids
}

// Returns those of the ids that belong to an entry on a line with one of these texts.
pub fn on_lines(ids: [Text], lines: [Str]) -> Set<Text> {
  // A line may have been a row or not, and a whole list or not.
  parts =
    Set.of(lines.flat_map(line => [Text(line.trim()), fingerprint(line.trim()), fingerprint(line)]))
  Set.of(ids.filter(id => parts.has(id.cut('\n').0.trim())))
}

fn lines_and_numbers(listed: [Entry], lines: [Str]) -> List<Text> {
  claim result.size == listed.size

  var entries_on_line = List.filled(lines.size, 0)
  for entry in listed { entries_on_line[entry.line - 1] += 1 }

  // A line's entries follow one another, so a long line is only fingerprinted once.
  var ids = List<Text>(), line = 0, part = ""
  for entry in listed {
    if entry.line != line {
      line = entry.line
      part = line_part(lines[line - 1], entry.is_on_row, entries_on_line[line - 1])
    }

    ids.push(with_number(part, entry))
  }

  ids
}

// A whole list has an entry for every one of its numbers, and is too long for each to keep a copy.
fn line_part(text: Str, is_row: Bool, entry_count: Int) -> Text {
  line = if is_row { text } else { text.trim() }
  if entries.is_whole_list(entry_count) { fingerprint(line) } else { line }
}

// On a row, the same digits in another column have another id.
fn with_number(line: Str, entry: Entry) -> Text {
  match (entry.is_on_row, entry.number) {
    (false, :missing) => line
    (false, _) => "{line}\n{entry.written}"
    (true, :missing) => "{line}\n"
    (true, _) => "{line}\n{entry.written} at {entry.start}"
  }
}

// A rounded number with no title could be another book on another list, so a decision about it
// holds only for this very text.
fn add_list(edit ids: [Text], listed: [Entry], text: Str) {
  if not listed.any(is_anonymous) { return }
  list = fingerprint(text)
  for at, entry in listed {
    if is_anonymous(entry) { ids[at] += "\n{list}" }
  }
}

fn is_anonymous(entry: Entry) -> Bool {
  entry.number is :rounded(_) and entry.label.title.is_empty()
}

fn add_twins(edit ids: [Text], listed: [Entry]) {
  counts = twins.count_alike(listed, ids)
  for edit id in ids {
    if counts.get(id) is some(count) and count > 1 { id += "\n{count} alike" }
  }
}

// Two entries that read the same may be different books, and each needs its own approval.
fn add_turns(edit ids: [Text]) {
  claim are_distinct(ids)
  claim every id in ids { ends_in_a_turn(id) }

  spec stems = ids
  var counts = Map<Text, Int>()
  for at in 0..ids.size {
    invariant every _, count in counts { count >= 1 }
    invariant are_distinct(ids[..at])
    invariant every done in 0..at {
      any turn in 1..=(counts.get(stems[done]) else 0) { has_turn(ids[done], stems[done], turn) }
    }

    turn = (counts.get(ids[at]) else 0) + 1
    counts[ids[at]] = turn
    ids[at] += "\n{turn}"
  }
}

fn fingerprint(text: Str) -> Text { codec.hex(sha256.sha256(text)) }

// An entry's line, where its number starts, and that number's digits.
type Place = (Size, Size, Text)

fn place_of(entry: Entry) -> Place { (entry.line, entry.start, entry.number.digits()) }

fn by_place(listed: [Entry], ids: [Text]) -> Map<Place, Text> {
  proved require ids.size == listed.size and are_distinct(ids)

  claim every _, id in result { ids.has(id) }
  claim every place, id in result {
    every other, rival in result { other == place or rival != id }
  }

  var id_at = Map<Place, Text>()
  for at, entry in listed {
    invariant every _, id in id_at { ids[..at].has(id) }

    id_at[place_of(entry)] = ids[at]
  }

  id_at
}

pub spec fn are_distinct(ids: [Text]) -> Bool {
  every later in 0..ids.size {
    every earlier in 0..later { ids[earlier] != ids[later] }
  }
}

spec fn ends_in_a_turn(id: [u8]) -> Bool { id.size > 0 and id[id.size - 1] is '0'..='9' }

spec fn has_turn(id: [u8], stem: [u8], turn: Int) -> Bool {
  opaque
  id == stem + "\n" + signed_decimal(turn)
}

proof fn an_id_has_one_turn(id: [u8], stem: [u8], turn: Int, other_stem: [u8], other_turn: Int) {
  about has_turn(id, stem, turn), has_turn(id, other_stem, other_turn)

  require has_turn(id, stem, turn) and has_turn(id, other_stem, other_turn)

  claim stem == other_stem and turn == other_turn

  // A turn has no line break in it, so both stems end at the id's last one.
  prove stem.size == other_stem.size
}
