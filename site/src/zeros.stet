// A spreadsheet drops zeros from a whole column at once, so each list has a button to undo that.
// The reading list's approves the `plain_cases`. The holdings' rewrites their text, by `restore`.
import ./catalog { Catalog }
import ./columns { Heading }
import ./entries { Entry }
import ./guesses
import ./isbn { Isbn }
import ./number
import ./spelling { always_ends_cell }

const byte_order_mark = "\u{feff}"

// Returns the entries whose best guess is to put their zeros back. One that shares a title with
// another number is left out, since it's as likely to be the row's id in some database.
pub fn plain_cases(reading: [Entry], catalog: Catalog) -> List<(Entry, Isbn)> {
  // The button approves nothing but zeros, and each for the book that the entry's own digits name.
  claim every case in result {
    reading.has(case.0) and case.0.number is :lost_zeros(_, book) and book == case.1
  }

  claim every entry in reading {
    if entry.number is :lost_zeros(_, book) {
      if guesses.for_entry(entry, catalog) returns offered {
        result.has((entry, book))
          == (offered.first()?.book == book and not shares_its_title(entry, reading))
      }
    }
  }

  reading.filter_map(entry => {
    :lost_zeros(_, book) = entry.number else return none
    is_alone = entry.label.title.is_empty() or reading.count(other => other.line == entry.line) == 1
    is_best = guesses.for_entry(entry, catalog).first()?.book == book
    if is_alone and is_best { (entry, book) } else { none }
  })
}

spec fn shares_its_title(entry: Entry, reading: [Entry]) -> Bool {
  entry.label.title != "" and reading.count(other => other.line == entry.line) > 1
}

// This follows the button's books all the way from the text that was pasted.
pub proof fn plain_cases_only_add_zeros(
  lines: [Str],
  heading: Heading?,
  reading: [Entry],
  catalog: Catalog,
) {
  require entries.are_read_from(reading, lines, heading)
  claim if plain_cases(reading, catalog) returns approved {
    every case in approved {
      case.0.number.shown().is_prefix_of(spelling.digits_of(case.0.written))
        and number.name_with_zeros(case.0.number.shown(), case.1)
    }
  }
}

// Returns the holdings' text, with the zeros back on each number that they'd make valid.
pub fn restore(text: Str, heading: Heading? = none) -> Text {
  spec unmarked = text.trim_prefix(byte_order_mark)
  claim if every (place, line) in numbered_lines(unmarked) {
    entries.read_line(line, place, :holdings, heading) returns _
  } {
    spec mended_lines = numbered_lines(unmarked)
      .map(((place, line)) => mended(line, entries.read_line(line, place, :holdings, heading)))
    result.bytes == text.bytes[..text.size - unmarked.size] + mended_lines.join("\n")
  }

  // No line or cell is ever split, or run together with the next.
  claim dividers(result) == dividers(text)

  body = text.trim_prefix(byte_order_mark)
  lines = numbered_lines(body)
  restored = lines.map(((place, line)) => restore_line(line, place, heading))
  proof joining_keeps_dividers(restored.map(line => line.bytes), lines.map(pair => pair.1.bytes))
  text[..text.size - body.size] + restored.join("\n")
}

// Unlike `lines`, this drops nothing. After a last line break, there's an empty line.
fn numbered_lines(text: Str) -> List<(Size, Str)> {
  claim result.map(pair => pair.1.bytes).join("\n") == text.bytes
  claim every at, pair in result { pair.0 == at + 1 and not pair.1.has('\n') }

  lines = text.split('\n').list()
  numbered = List.filled_by(lines.size, at => (Size(at + 1), lines[at]))
  proof parts_rejoin(text, numbered.map(pair => pair.1.bytes), "\n")
  numbered
}

fn restore_line(line: Str, place: Size, heading: Heading?) -> Text {
  claim if entries.read_line(line, place, :holdings, heading) returns on_line {
    result.bytes == mended(line, on_line)
  }

  // A line that already names its book is never changed.
  claim if entries.read_line(line, place, :holdings, heading) returns on_line {
    if any entry in on_line { entry.is_titled_and_intact() } { result == line }
  }

  // No cell is split, or merged with the next.
  claim dividers(result) == dividers(line)

  on_line = entries.read_line(line, place, :holdings, heading)
  var restored = "", from: Size = 0
  for at, entry in on_line {
    invariant from <= line.size and dividers(restored) == dividers(line.bytes[..from])
    invariant every to in from..=line.size {
      restored.bytes + line.bytes[from..to] == mended(line.bytes[..to], on_line[..at])
    }

    :lost_zeros(digits, _) = entry.number else continue
    proof zeros_add_no_divider(line, from, entry, digits)
    restored += line[from..entry.start] + number.with_zeros(digits)
    from = entry.start + entry.written.size
  }

  restored + line[from..]
}

// The line with each number that lost its zeros written out in ten digits, and all else as it was.
spec fn mended(line: [u8], on_line: [Entry]) -> [u8] {
  last = on_line.last() else return line
  (others, end) = (on_line[..on_line.size - 1], last.start + last.written.size)
  if last.number is :lost_zeros(digits, _) and end <= line.size {
    mended(line[..last.start], others) + number.padded(digits) + line[end..]
  } else {
    mended(line, others)
  }
}

spec fn dividers(line: [u8]) -> [u8] { line.filter(always_ends_cell) }

proof fn joining_keeps_dividers(lines: [[u8]], others: [[u8]]) {
  require lines.size == others.size
  require every at, line in lines { dividers(line) == dividers(others[at]) }

  claim dividers(lines.join("\n")) == dividers(others.join("\n"))

  if lines.size > 1 {
    joining_keeps_dividers(lines[..lines.size - 1], others[..lines.size - 1])
  }
}

proof fn zeros_add_no_divider(line: [u8], from: Size, entry: Entry, digits: [u8]) {
  require entry.is_written_in(line) and entry.number is :lost_zeros(own, _) and own.bytes == digits

  spec end = entry.start + entry.written.size
  claim if from <= entry.start {
    dividers(line[..end])
      == dividers(line[..from]) + dividers(line[from..entry.start] + number.padded(digits))
  }

  prove every byte in number.padded(digits) { not always_ends_cell(byte) }
  prove dividers(number.padded(digits)) == [] and dividers(entry.written) == []
  prove if from <= entry.start {
    line[..end] == line[..from] + line[from..entry.start] + entry.written.bytes
  }
}
