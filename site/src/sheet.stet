// Reads the lines under a heading by their columns.
import ./cells { Divider, Span }
import ./columns { Heading, Role }
import ./scan { Found }
import ./shelf_mark
import ./wording

// A free line is read as if the list had no heading.
pub type Line = free | passed_over | row(Row)

// All that's known of a row, which is nothing from its ignored cells.
pub data Row { numbers: List<Found>, title: Text, notes: List<Text>, is_blank: Bool }

// `line` counts from 1.
pub fn read_line(text: Str, line: Size, heading: Heading?) -> Line {
  claim if heading is none { result is :free }
  claim if heading is some(above) and fits(text, line, above) { result is not :free }
  claim if result is :row(row) {
    heading is some(above) and fits(text, line, above) and row.is_read_from(text, above)
  }

  // No book's line is passed over.
  claim if result is :passed_over {
    heading is some(above)
      and (line == above.line
        or text.is_blank()
        or (fits(text, line, above) and repeats(above, text, cells.split(text, above.divider))))
  }

  above = heading else return :free
  if line < above.line { return :free }
  if line == above.line or text.is_blank() { return :passed_over }
  spans = cells.split(text, above.divider)
  if spans.size != above.columns.size { return :free }
  if repeats(above, text, spans) { :passed_over } else { :row(read_row(text, spans, above)) }
}

// Whether a line comes after the heading, and has as many cells.
pub spec fn fits(text: Str, line: Size, heading: Heading) -> Bool {
  line > heading.line and cells.split(text, heading.divider).size == heading.columns.size
}

pub spec fn is_in_isbn_cell(text: Str, heading: Heading, start: Int, end: Int) -> Bool {
  any at, span in cells.split(text, heading.divider) {
    heading.columns.get(at)?.role == :isbn and span.start <= start and end <= span.end
  }
}

pub spec fn Row.is_read_from(self, text: Str, heading: Heading) -> Bool {
  spans = cells.split(text, heading.divider)
  are_in_isbn_cells(@numbers, text, heading)
    and has_all_numbers(@numbers, text, spans, heading)
    and has_no_ignored_words(self, text, spans, heading)
}

pub spec fn are_in_isbn_cells(numbers: [Found], text: Str, heading: Heading) -> Bool {
  every found in numbers {
    found.is_written_in(text)
      and shelf_mark.are_outside(text, found.start, found.end)
      and is_in_isbn_cell(text, heading, found.start, found.end)
  }
}

spec fn has_all_numbers(numbers: [Found], text: Str, spans: [Span], heading: Heading) -> Bool {
  every at, span in spans {
    if heading.columns.get(at)?.role == :isbn {
      every found in numbers_in_cell(text[span.start..span.end], heading.divider) {
        any own in numbers { own.number == found.number }
      }
    }
  }
}

// The title is what a Title cell says. Each note is what a Note cell says, or an ISBN cell's words.
spec fn has_no_ignored_words(row: Row, text: Str, spans: [Span], heading: Heading) -> Bool {
  (row.title == "" or any at, span in spans {
    heading.columns.get(at)?.role == :title and row.title == cells.text(text[span.start..span.end])
  })
    and every note in row.notes {
      any at, span in spans {
        heading.columns.get(at) is some(column)
          and is_note_of(note, text[span.start..span.end], column.role, heading.divider)
      }
    }
}

spec fn is_note_of(note: Text, written: Str, role: Role, divider: Divider) -> Bool {
  match role {
    :note => note == cells.text(written)
    :isbn => words_around(written, numbers_in_cell(written, divider)).has(note)
    :title | :ignore => false
  }
}

// Returns the numbers of the lines under the heading that have more or fewer cells than it.
pub fn misfits(text: Str, heading: Heading) -> List<Size> {
  var found = List<Size>()
  for index, line in text.lines() {
    if index < heading.line or line.is_blank() { continue }
    if cells.split(line, heading.divider).size != heading.columns.size { found.push(index + 1) }
  }

  found
}

fn repeats(heading: Heading, text: Str, spans: [Span]) -> Bool {
  for at, span in spans {
    name = columns.name_in(text[span.start..span.end])
    if name != columns.name_in(heading.columns[at].name) { return false }
  }

  true
}

fn read_row(text: Str, spans: [Span], heading: Heading) -> Row {
  proved require spans == cells.split(text, heading.divider) and spans.size == heading.columns.size

  claim result.is_read_from(text, heading)

  var row = Row { numbers: [], title: "", notes: [], is_blank: true }
  for at, span in spans {
    invariant are_in_isbn_cells(row.numbers, text, heading)
    invariant has_all_numbers(row.numbers, text, spans[..at], heading)
    invariant has_no_ignored_words(row, text, spans, heading)

    role = heading.columns[at].role
    if role is :ignore { continue }
    written = text[span.start..span.end]
    said = cells.text(written)
    if not said.is_blank() { row.is_blank = false }
    if role is :isbn {
      numbers = numbers_in_cell(written, heading.divider)
      prove every found in numbers {
        shelf_mark.are_outside(text, found.start + span.start, found.end + span.start)
      } by {
        shelf_mark.outside_in_a_cell(text, span.start, span.end, found.start, found.end)
      }

      row.numbers.append(numbers.map(found => moved(found, span.start)))
      row.notes.append(words_around(written, numbers))
    } else if said.is_blank() {
      continue
    } else if role is :title {
      row.title = said
    } else {
      row.notes.push(said)
    }
  }

  row
}

fn numbers_in_cell(written: Str, divider: Divider) -> List<Found> {
  claim every found in result {
    found.is_written_in(written) and shelf_mark.are_outside(written, found.start, found.end)
  }

  scan.numbers_in(written, is_between_tabs: divider == '\t')
}

fn words_around(written: Str, numbers: [Found]) -> List<Text> {
  wording.tidy_pieces(scan.parts_between(written, numbers).map(part => Text(part)))
}

fn moved(found: Found, by: Size) -> Found {
  Found { ..found, start: found.start + by, end: found.end + by }
}
