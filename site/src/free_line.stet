// Divides a free line into a title and notes. That's a line that no heading applies to, so it may
// be a spreadsheet's row or something that was typed. cells.stet divides the others.
import ./cells { closing_quote }
import ./label { Label }
import ./shelf_mark
import ./wording { spaced_marks }

const digit = ascii_set("0123456789")
const space = ascii_set(" ")
const dividers: List<Text> = ["|", ";"] + spaced_marks

// Quotes are around a whole cell if one of these is on each side. The quotes settle what a comma
// beside them is, so any comma counts here, unlike in the scanner's `number_edges`.
const quoted_cell_edges: List<Text> = [",", "\t"] + dividers

// Unicode keeps this code for a program's own use. It stands in for a comma that divides nothing.
const quoted_comma = "\u{ffff}"

// `parts` are the pieces of a line that are left when its numbers are cut out.
pub fn label_of(parts: [Str]) -> Label {
  has_tabs = parts.any(part => part.has('\t'))
  pieces = hide_quoted_commas(parts)
    .flat_map(part => if has_tabs { split_at_tabs(part) } else { split_prose(part) })
  var cells = wording.tidy_pieces(pieces).map(cell => cell.replace(quoted_comma, ","))

  if not cells.is_empty() and is_row_number(cells[0]) { _ = cells.remove(0) }

  label.of_free_line(without_row_number(cells.first() else ""), cells[min(1, cells.size)..])
}

// A quoted cell that has a number may be a whole row, so its commas are left to divide it.
fn hide_quoted_commas(parts: [Str]) -> List<Text> {
  // A line has no line breaks of its own, so they can show where its numbers were.
  line = parts.join("\n")
  var hidden = "", from: Size = 0
  while line.bytes[from..].find('"') is some(offset) {
    start = from + offset
    end = end_of_quoted_cell(line, start) else start + 1
    cell = line[start..end]
    hidden += line[from..start]
    hidden += if cell.has('\n') { Text(cell) } else { cell.replace(",", quoted_comma) }
    from = end
  }

  (hidden + line[from..]).split_text("\n").map(part => Text(part))
}

// A number ends a cell too, but a quote that touches one is its own, as in ="9780141439587".
fn end_of_quoted_cell(line: Str, opening: Size) -> Size? {
  before = line[..opening]
  opens_cell = before.is_blank()
    or before.ends_with("\n ")
    or quoted_cell_edges.any(
      edge => before.ends_with(edge) or before.trim_end_chars(space).ends_with(edge)
    )
  if not opens_cell { return none }

  end = 1 + try closing_quote(line, opening)
  after = line[end..]
  closes_cell = after.is_blank()
    or after.starts_with(" \n")
    or quoted_cell_edges.any(
      edge => after.starts_with(edge) or after.trim_start_chars(space).starts_with(edge)
    )
  if closes_cell { end } else { none }
}

fn split_at_tabs(text: Str) -> List<Text> { text.split_text("\t").map(cell => Text(cell)) }

// A comma with a space after it belongs to a title, and so does the one in "20,000". Any other
// divides the cells of a CSV file.
pub fn split_prose(text: Str) -> List<Text> {
  var marked = ""
  for index, piece in text.split_text(",") {
    if index > 0 {
      marked += if piece.starts_with(" ") or is_thousands(marked, piece) { "," } else { "\t" }
    }

    marked += piece
  }

  for divider in dividers { marked = marked.replace(divider, "\t") }
  split_at_tabs(marked)
}

// Thousands are just "000", after one to three digits. Neither side may be a shelf mark, though the
// "000.00" of "$1,000.00" ends a price.
fn is_thousands(before: Str, piece: Str) -> Bool {
  if not piece.starts_with("000") or piece.bytes.skip(0, digit) > 3 { return false }
  group = before.trim_end_chars(digit).size
  if not (1 <= before.size - group <= 3) { return false }
  if group >= 4 and shelf_mark.end_of(before, group - 4) is not none { return false }
  end = shelf_mark.end_of(piece, 0) else return true
  shelf_mark.may_end_a_number(piece[..end])
}

fn is_row_number(text: Str) -> Bool {
  text.size <= 3 and text.trim_suffix(".").trim_suffix(")").to_int() is not none
}

// "3. Emma" is the third book on a list, but "3 Men in a Boat" is a title.
fn without_row_number(title: Str) -> Str {
  (first, some(rest)) = title.cut(' ') else return title
  if is_row_number(first) and first.to_int() is none { rest.trim() } else { title }
}
