// Finds whatever might be a book number in a line of text.
import ./isbn
import ./notation
import ./number { Number }
import ./shelf_mark
import ./spelling { begins_with_exponent, blanks, dashes, gaps, has_any, hyphens, spaces, spells }

const digit = ascii_set("0123456789")
const digit_or_point = ascii_set("0123456789.")
const letter_or_digit = ascii_set_where(c => c is 'a'..='z' | 'A'..='Z' | '0'..='9')

// What a cell may have on either side, on a line that tabs don't divide.
const cell_edges: List<Text> = [`"`, ";", "; ", "|", "| ", " |", ", ", " / ", " - ", " – ", " — "]

// `start` and `end` are offsets in the line's bytes.
pub data Found { start: Size, end: Size, number: Number }

pub fn numbers_in(line: Str) -> List<Found> {
  claim every found in result {
    found.is_written_in(line) and found.keeps_to_its_csv_cell(line)
  }

  claim every found in result { shelf_mark.are_outside(line, found.start, found.end) }

  // Digits that an exponent follows are only the start of some number, so they never name a book.
  claim every found in result { not begins_with_exponent(line.bytes[found.end..]) }
  claim every found in result { found.start < line.size }
  claim every at in 1..result.size { result[at - 1].end <= result[at].start }

  var found = List<Found>(), start: Size = 0
  while start < line.size {
    invariant every earlier in found {
      earlier.is_written_in(line) and earlier.keeps_to_its_csv_cell(line) and earlier.end <= start
    }

    if not line[start].is_digit() {
      start += 1
    } else if end_of_call_number(line, start) is some(end) {
      start = end
    } else if read_up_to_rival(line, start) is some(next) {
      start = next.end
      found.push(next)
    } else {
      start = line.bytes.skip(start, digit)
    }
  }

  found
}

// Returns what's left of a text when its numbers are cut out.
pub fn parts_between(text: Str, numbers: [Found]) -> List<Str> {
  var parts = List<Str>(), from: Size = 0
  for found in numbers {
    parts.push(text[from..found.start])
    from = found.end
  }

  parts.push(text[from..])
  parts
}

pub spec fn Found.is_written_in(self, line: [u8]) -> Bool {
  @start <= @end <= line.size and spells(line[@start..@end], @number)
}

// On a line without tabs, a number that stands next to a bare comma has no comma inside it.
pub spec fn Found.keeps_to_its_csv_cell(self, line: [u8]) -> Bool {
  follows_comma = line.get(@start - 1) == ','
  precedes_comma = line.get(@end) == ',' and line.get(@end + 1) != ' '
  line.has('\t')
    or not (follows_comma or precedes_comma)
    or every at in @start..@end { line.get(at) != ',' }
}

spec fn Found.is_read_at(self, line: Str, start: Size) -> Bool {
  @start == start
    and @is_written_in(line)
    and @keeps_to_its_csv_cell(line)
    and shelf_mark.are_outside(line, start, @end)
    and not begins_with_exponent(line.bytes[@end..])
}

// Passes over the "4034.E5" of "PR4034.E5". A spreadsheet that shows no decimals writes "1.E+13".
fn end_of_call_number(line: Str, start: Size) -> Size? {
  point = line.bytes.skip(start, digit)
  if point - start > 4 or not line[point..].starts_with(".E") { return none }
  end = line.bytes.skip(point + 2, digit)
  if end > point + 2 { end } else { none }
}

// A number stops short of any ISBN that has a better right to its last digits. So the 3 of
// "Dune 3 0-9752298-0-X" begins none.
fn read_up_to_rival(line: Str, start: Size) -> Found? {
  claim if result is some(found) { found.is_read_at(line, start) }

  found = try read_at(line, start)
  for at in start + 1..found.end {
    if line[at].is_digit() and not line[at - 1].is_digit() and has_rival_at(found, line, at) {
      return read_in_cell(line, start, at)
    }
  }

  found
}

// `at` is where one of the number's later groups of digits begins.
fn has_rival_at(found: Found, line: Str, at: Size) -> Bool {
  before = line[..at]
  is_after_hyphen = hyphens.any(hyphen => before.ends_with(hyphen))
  if is_after_hyphen and line[at] != '9' { return false }
  if not gaps.any(gap => before.ends_with(gap)) { return false }
  rival = read_at(line, at) else return false
  shared = line.bytes[at..found.end].count(byte => letter_or_digit.has(byte))
  left_over = rival.number.digits().size - shared

  // What was left of the thirteen would be taken for an old ISBN.
  if rival.is_thirteen() and left_over >= 10 and not (found.is_thirteen() and found.is_intact()) {
    return true
  }

  if is_after_hyphen or not rival.is_intact() { return false }

  // A valid ISBN after a space is read whole, unless all of it is part of thirteen digits. If it's
  // an old one with spaces of its own, it may as well be this number's end and a count of copies.
  is_unspaced = not has_any(line[at..rival.end], blanks)
  if found.is_thirteen() {
    is_unspaced and left_over > 0
  } else {
    is_unspaced or rival.is_thirteen()
  }
}

fn Found.is_intact(self) -> Bool { @number is :intact(_, _) }

fn Found.is_thirteen(self) -> Bool { is_thirteen(@number.digits()) }

fn is_thirteen(digits: Str) -> Bool { digits.size == 13 and isbn.has_book_prefix(digits) }

// Thirteen digits that begin with 978 or 979 are one number, so that no ten of them pass for an old
// ISBN. Eleven or twelve never would, and aren't completed by the start of "8 copies" or "5.99".
fn read_at(line: Str, start: Size) -> Found? {
  claim if result is some(found) { found.is_read_at(line, start) }

  usual = read_in_cell(line, start, line.size)
  size = usual?.number.digits().size else 0
  if size >= 13 { return usual }
  thirteen = read_thirteen(line, start) else return usual
  if size > 10 and leads_on(line[thirteen.end..]) { usual } else { thirteen }
}

fn leads_on(after: Str) -> Bool {
  shelf_mark.goes_on(after) or notation.begins_with_word(notation.strip_any(after, spaces) else "")
}

// Reads "979 - 8886451016", or "978-1-940301 12-9".
fn read_thirteen(line: Str, start: Size) -> Found? {
  claim if result is some(found) { found.is_read_at(line, start) }

  if line[start] != '9' { return none }
  (digits, rest) = notation.cut_thirteen(line[start..])
  end = line.size - rest.size
  if not is_thirteen(digits) or begins_with_exponent(rest) { return none }

  // These may reach over a " - " into the next cell, so even "518.0" is a shelf mark here.
  if shelf_mark.overlaps(line, start, end) or shelf_mark.end_of(line, end - 3) is not none {
    return none
  }

  Found { start, end, number: number.from_digits(digits, has_any(line[start..end], dashes)) }
}

// A comma may be a decimal point, or group the thousands, or end a CSV file's cell.
fn read_in_cell(line: Str, start: Size, limit: Size) -> Found? {
  claim if result is some(found) { found.is_read_at(line, start) }

  found = read_between(line, start, limit) else {
    // With the next cells taken for more thousands, "9.780.141.439.518" may have been too long, or
    // have run into a shelf mark.
    end = line.bytes[..limit].skip(start, digit_or_point)
    return if line.bytes.get(end) == ',' { read_between(line, start, end) } else { none }
  }

  comma = line.bytes[start..found.end].find(',') else return found
  if owns_its_commas(found, line) { found } else { read_between(line, start, start + comma) }
}

fn read_between(line: Str, start: Size, limit: Size) -> Found? {
  claim if result is some(found) {
    found.start == start and found.end <= limit and found.is_written_in(line)
  }

  claim if result is some(found) { shelf_mark.are_outside(line, start, found.end) }
  claim if result is some(found) { not begins_with_exponent(line.bytes[found.end..]) }

  (number, rest) = try notation.read(line[start..limit])
  end = limit - rest.size
  if shelf_mark.overlaps(line, start, end) or begins_with_exponent(line[end..]) { return none }
  Found { start, end, number }
}

fn owns_its_commas(found: Found, line: Str) -> Bool {
  if line.has('\t') { return true }
  (before, after) = (line[..found.start], line[found.end..])
  if before.ends_with(",") or (after.starts_with(",") and not after.starts_with(", ")) {
    return false
  }

  opens_cell = before.is_blank() or cell_edges.any(edge => before.ends_with(edge))
  closes_cell = after.is_blank() or cell_edges.any(edge => after.starts_with(edge))

  // Only the digits tell "Emma 9,78014E+12" from the two cells of "Volume 5,1E+13".
  (opens_cell and closes_cell) or found.is_thirteen()
}
