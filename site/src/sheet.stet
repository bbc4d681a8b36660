// Reads the lines under a heading by their columns.
import ./cells { Divider, Span }
import ./columns { Heading, Role }
import ./label
import ./scan { Found }
import ./shelf_mark

// A free line is read as if the list had no heading.
pub type Line = free | passed_over | row(Row)

// All that's known of a row, which is nothing from its ignored cells.
pub data Row { numbers: List<Found>, title: Text, notes: List<Text>, is_blank: Bool }

// `line` counts from 1.
pub fn read_line(text: Str, line: Size, heading: Heading?) -> Line {
  above = heading else return :free
  if line < above.line { return :free }
  if text.is_blank() { return :passed_over }
  spans = cells.split(text, above.divider)
  if spans.size != above.columns.size { return :free }
  if repeats(above, text, spans) { :passed_over } else { :row(read_row(text, spans, above)) }
}

// Whether a line comes after the heading, and has as many cells.
pub spec fn fits(text: Str, line: Size, heading: Heading) -> Bool {
  line > heading.line and cells.split(text, heading.divider).size == heading.columns.size
}

pub spec fn is_in_isbn_cell(text: Str, heading: Heading, start: Int, end: Int) -> Bool {
  any at, span in cells.split(text, heading.divider) {
    heading.columns.get(at)?.role == :isbn and span.start <= start and end <= span.end
  }
}

// Returns the numbers of the lines under the heading that have more or fewer cells than it.
pub fn misfits(text: Str, heading: Heading) -> List<Size> {
  var found = List<Size>()
  for index, line in text.lines() {
    if index < heading.line or line.is_blank() { continue }
    if cells.split(line, heading.divider).size != heading.columns.size { found.push(index + 1) }
  }

  found
}

fn repeats(heading: Heading, text: Str, spans: [Span]) -> Bool {
  for at, span in spans {
    name = label.column_name(text[span.start..span.end])
    if name != label.column_name(heading.columns[at].name) { return false }
  }

  true
}

fn read_row(text: Str, spans: [Span], heading: Heading) -> Row {
  var row = Row { numbers: [], title: "", notes: [], is_blank: true }
  for at, span in spans {
    role = heading.columns[at].role
    if role is :ignore { continue }
    written = text[span.start..span.end]
    said = cells.text(written)
    if said.is_blank() { continue }
    row.is_blank = false
    if role is :title {
      row.title = said
    } else if role is :note {
      row.notes.push(said)
    } else {
      numbers = numbers_in_cell(written, heading.divider)
      row.numbers.append(numbers.map(found => moved(found, span.start)))
      row.notes.append(
        label.with_words(scan.parts_between(written, numbers).map(part => Text(part)))
      )
    }
  }

  row
}

// The scanner lets a number have any comma that's in it, if it sees that tabs divide the cells.
fn numbers_in_cell(written: Str, divider: Divider) -> List<Found> {
  scan.numbers_in(if divider == '\t' { "{written}\t" } else { written })
}

fn moved(found: Found, by: Size) -> Found {
  Found { ..found, start: found.start + by, end: found.end + by }
}
