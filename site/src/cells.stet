// Divides a line of a spreadsheet into its cells. The csv library doesn't say where a cell stands,
// which the marks in the box and the button for zeros have to know.
import unicode

const space = ascii_set(" ")

pub type Divider = u8 where it is '\t' | ',' | ';'

// `start` and `end` are offsets in the line's bytes, and any quotes lie between them.
pub data Span { start: Size, end: Size }

pub fn divider_of(line: Str) -> Divider {
  if line.has('\t') { '\t' } else if line.has(',') { ',' } else { ';' }
}

pub fn split(line: Str, divider: Divider) -> List<Span> {
  // The cells make up the whole line, with one divider between each and the next.
  claim not result.is_empty() and result[0].start == 0 and result[result.size - 1].end == line.size
  claim every at in 1..result.size { result[at].start == result[at - 1].end + 1 }
  claim every span in result { span.is_cell_of(line, divider) }

  var spans = List<Span>(), start: Size = 0
  loop {
    end = end_of_cell(line, start, divider)
    spans.push(Span { start, end })
    if end == line.size { return spans }
    start = end + 1
  }
}

// On each side of a cell is a divider, or an end of the line.
pub spec fn Span.is_cell_of(self, line: [u8], divider: Divider) -> Bool {
  @start <= @end <= line.size
    and (@start == 0 or line[@start - 1] == divider)
    and (@end == line.size or line[@end] == divider)
}

fn end_of_cell(line: [u8], start: Size, divider: Divider) -> Size {
  first = line.skip(start, space)
  from = if line.get(first) == '"' {
    closing_quote(line, first) else return line.size
  } else {
    first
  }

  from + (line[from..].find(divider) else return line.size)
}

pub fn closing_quote(text: [u8], opening: Size) -> Size? {
  claim if result is some(at) { opening < at < text.size }

  var at = opening + 1
  while at < text.size {
    if text[at] != '"' { at += 1 } else if text.get(at + 1) == '"' { at += 2 } else { return at }
  }

  none
}

// Returns what a cell says, without the quotes and the spaces around it.
pub fn text(written: Str) -> Text {
  cell = unicode.trim(written)
  if not cell.starts_with(`"`) { return cell }
  end = closing_quote(cell, 0) else cell.size

  // If words follow the quotes, those are the cell's own, as in: "Surely You're Joking", abridged.
  if end < cell.size - 1 { return cell }
  unicode.trim(cell[1..end]).replace(`""`, `"`)
}
