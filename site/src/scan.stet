// Finds whatever might be a book number in a line of text. notation.stet reads the digits, and four
// rules here say how far a number reaches. Each has a function, which calls the next one's.
//
//   read_short_of_rivals      It takes no digits from an ISBN that has a better right to them.
//   read_preferring_isbn_13   Thirteen digits that begin with 978 or 979 are one number.
//   read_within_csv_cell      It reaches over no comma that divides two cells.
//   read_clear_of_marks       It has no part of a shelf mark, and no exponent's mark follows it.
import ./isbn
import ./notation
import ./number { Number }
import ./shelf_mark
import ./spelling {
  all_spaces, begins_with_exponent, gaps, has_any, hyphens, hyphens_and_dashes, plain_spaces,
  spells,
}

const digit = ascii_set("0123456789")
const digit_or_point = ascii_set("0123456789.")
const letter_or_digit = ascii_set_where(c => c is 'a'..='z' | 'A'..='Z' | '0'..='9')

// A number with one of these on each side fills its cell, so any commas in it are its own. A bare
// comma isn't among them, since that's the mark in doubt.
const number_edges: List<Text> = [`"`, ";", "; ", "|", "| ", " |", ", ", " / ", " - ", " – ", " — "]

// `start` and `end` are offsets in the line's bytes.
pub data Found { start: Size, end: Size, number: Number }

// Where tabs divide the cells, no comma does.
data Scanner { line: Str, has_tabs: Bool }

// `is_between_tabs` says that the text is just one cell of a line that tabs divide.
pub fn numbers_in(line: Str, is_between_tabs: Bool = false) -> List<Found> {
  claim every found in result {
    found.is_written_in(line) and (is_between_tabs or found.keeps_to_its_csv_cell(line))
  }

  claim every found in result { shelf_mark.are_outside(line, found.start, found.end) }

  // Digits that an exponent follows are only the start of some number, so they never name a book.
  claim every found in result { not begins_with_exponent(line.bytes[found.end..]) }
  claim every found in result { found.start < line.size }
  claim every at in 1..result.size { result[at - 1].end <= result[at].start }

  scanner = Scanner { line, has_tabs: is_between_tabs or line.has('\t') }
  var found = List<Found>(), start: Size = 0
  while start < line.size {
    invariant every earlier in found {
      earlier.is_written_in(line)
        and (is_between_tabs or earlier.keeps_to_its_csv_cell(line))
        and earlier.end <= start
    }

    if not line[start].is_digit() {
      start += 1
    } else if end_of_call_number(line, start) is some(end) {
      start = end
    } else if scanner.read_short_of_rivals(start) is some(next) {
      start = next.end
      found.push(next)
    } else {
      start = line.bytes.skip(start, digit)
    }
  }

  found
}

// Returns what's left of a text when its numbers are cut out.
pub fn parts_between(text: Str, numbers: [Found]) -> List<Str> {
  var parts = List<Str>(), from: Size = 0
  for found in numbers {
    parts.push(text[from..found.start])
    from = found.end
  }

  parts.push(text[from..])
  parts
}

pub spec fn Found.is_written_in(self, line: [u8]) -> Bool {
  @start <= @end <= line.size and spells(line[@start..@end], @number)
}

// On a line without tabs, a number that stands next to a bare comma has no comma inside it.
pub spec fn Found.keeps_to_its_csv_cell(self, line: [u8]) -> Bool {
  follows_comma = line.get(@start - 1) == ','
  precedes_comma = line.get(@end) == ',' and line.get(@end + 1) != ' '
  line.has('\t')
    or not (follows_comma or precedes_comma)
    or every at in @start..@end { line.get(at) != ',' }
}

spec fn Found.is_read_at(self, scanner: Scanner, start: Size) -> Bool {
  line = scanner.line
  @start == start
    and @is_written_in(line)
    and (scanner.has_tabs or @keeps_to_its_csv_cell(line))
    and shelf_mark.are_outside(line, start, @end)
    and not begins_with_exponent(line.bytes[@end..])
}

// Passes over the "4034.E5" of "PR4034.E5". A spreadsheet that shows no decimals writes "1.E+13".
fn end_of_call_number(line: Str, start: Size) -> Size? {
  point = line.bytes.skip(start, digit)
  if point - start > 4 or not line[point..].starts_with(".E") { return none }
  end = line.bytes.skip(point + 2, digit)
  if end > point + 2 { end } else { none }
}

// A rival is an ISBN that begins among a number's groups, and has a better right to the rest of
// them. So the 3 of "Dune 3 0-9752298-0-X" begins no number.
fn Scanner.read_short_of_rivals(self, start: Size) -> Found? {
  claim if result is some(found) { found.is_read_at(self, start) }

  found = try @read_preferring_isbn_13(start)
  for at in start + 1..found.end {
    if @line[at].is_digit() and not @line[at - 1].is_digit() and @has_rival_at(found, at) {
      return @read_within_csv_cell(start, at)
    }
  }

  found
}

// `at` is where one of the number's later groups of digits begins.
fn Scanner.has_rival_at(self, found: Found, at: Size) -> Bool {
  before = @line[..at]

  // A hyphen binds its groups more tightly than a space, so only an ISBN-13 can begin after one.
  is_after_hyphen = hyphens.any(hyphen => before.ends_with(hyphen))
  if is_after_hyphen and not @may_begin_isbn_13(at) { return false }
  if not gaps.any(gap => before.ends_with(gap)) { return false }

  rival = @read_preferring_isbn_13(at) else return false
  @would_strand_ten_digits(found, rival)
    or (not is_after_hyphen and @would_break_valid_isbn(found, rival))
}

// The last ten digits of thirteen would be taken for an old ISBN. Only a valid ISBN-13 may leave
// them so.
fn Scanner.would_strand_ten_digits(self, found: Found, rival: Found) -> Bool {
  rival.has_isbn_13_shape()
    and @digits_left_over(found, rival) >= 10
    and not (found.has_isbn_13_shape() and found.is_intact())
}

// A valid ISBN is read whole, unless all of it is part of thirteen digits. If it's an old one with
// spaces of its own, it may as well be this number's end and a count of copies.
fn Scanner.would_break_valid_isbn(self, found: Found, rival: Found) -> Bool {
  if not rival.is_intact() { return false }
  is_unspaced = not has_any(@line[rival.start..rival.end], all_spaces)
  if found.has_isbn_13_shape() {
    is_unspaced and @digits_left_over(found, rival) > 0
  } else {
    is_unspaced or rival.has_isbn_13_shape()
  }
}

// Returns how many of the rival's digits lie past the number's end.
fn Scanner.digits_left_over(self, found: Found, rival: Found) -> Int {
  shared = @line.bytes[rival.start..found.end].count(byte => letter_or_digit.has(byte))
  rival.number.digits().size - shared
}

// Thirteen digits are read together so that no ten of them pass for an old ISBN. Eleven or twelve
// never would, and aren't completed by the start of "8 copies" or "5.99".
fn Scanner.read_preferring_isbn_13(self, start: Size) -> Found? {
  claim if result is some(found) { found.is_read_at(self, start) }

  usual = @read_within_csv_cell(start, @line.size)
  size = usual?.number.digits().size else 0
  if size >= 13 { return usual }
  thirteen = @read_isbn_13_over_gaps(start) else return usual
  if size > 10 and leads_on(@line[thirteen.end..]) { usual } else { thirteen }
}

// Whether the digits before this text go on into more, or have a word or a number after them.
fn leads_on(after: Str) -> Bool {
  shelf_mark.goes_on(after)
    or notation.begins_with_word(notation.strip_any(after, plain_spaces) else "")
}

// Reads "979 - 8886451016", or "978-1-940301 12-9".
fn Scanner.read_isbn_13_over_gaps(self, start: Size) -> Found? {
  claim if result is some(found) { found.is_read_at(self, start) }

  if not @may_begin_isbn_13(start) { return none }
  (digits, rest) = notation.cut_thirteen(@line[start..])
  end = @line.size - rest.size
  if not has_isbn_13_shape(digits) or begins_with_exponent(rest) { return none }

  // These may reach over a " - " into the next cell, so even "518.0" is a shelf mark here.
  if shelf_mark.overlaps(@line, start, end) or shelf_mark.end_of(@line, end - 3) is not none {
    return none
  }

  has_hyphen_or_dash = has_any(@line[start..end], hyphens_and_dashes)
  Found { start, end, number: number.from_digits(digits, has_hyphen_or_dash) }
}

// Both 978 and 979 begin with a 9, so this spares most groups of digits a second reading.
fn Scanner.may_begin_isbn_13(self, at: Size) -> Bool { @line[at] == '9' }

// Such digits needn't pass their check.
fn has_isbn_13_shape(digits: Str) -> Bool { digits.size == 13 and isbn.has_book_prefix(digits) }

fn Found.has_isbn_13_shape(self) -> Bool { has_isbn_13_shape(@number.digits()) }

fn Found.is_intact(self) -> Bool { @number is :intact(_, _) }

// A comma may be a decimal point, or group the thousands, or end a CSV file's cell.
fn Scanner.read_within_csv_cell(self, start: Size, limit: Size) -> Found? {
  claim if result is some(found) { found.is_read_at(self, start) }

  found = @read_clear_of_marks(start, limit) else {
    // With the next cells taken for more thousands, "9.780.141.439.518" may have been too long, or
    // have run into a shelf mark.
    end = @line.bytes[..limit].skip(start, digit_or_point)
    return if @line.bytes.get(end) == ',' { @read_clear_of_marks(start, end) } else { none }
  }

  comma = @line.bytes[start..found.end].find(',') else return found
  if @owns_its_commas(found) { found } else { @read_clear_of_marks(start, start + comma) }
}

fn Scanner.owns_its_commas(self, found: Found) -> Bool {
  if @has_tabs { return true }
  (before, after) = (@line[..found.start], @line[found.end..])
  if before.ends_with(",") or (after.starts_with(",") and not after.starts_with(", ")) {
    return false
  }

  opens_cell = before.is_blank() or number_edges.any(edge => before.ends_with(edge))
  closes_cell = after.is_blank() or number_edges.any(edge => after.starts_with(edge))

  // Only the digits tell "Emma 9,78014E+12" from the two cells of "Volume 5,1E+13".
  (opens_cell and closes_cell) or found.has_isbn_13_shape()
}

// Digits that are in a shelf mark, or that an exponent follows, are no number of their own.
fn Scanner.read_clear_of_marks(self, start: Size, limit: Size) -> Found? {
  claim if result is some(found) {
    found.start == start and found.end <= limit and found.is_written_in(@line)
  }

  claim if result is some(found) { shelf_mark.are_outside(@line, start, found.end) }
  claim if result is some(found) { not begins_with_exponent(@line.bytes[found.end..]) }

  (number, rest) = try notation.read(@line[start..limit])
  end = limit - rest.size
  if shelf_mark.overlaps(@line, start, end) or begins_with_exponent(@line[end..]) { return none }
  Found { start, end, number }
}
