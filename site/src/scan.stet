// Finds whatever might be a book number in a line of text.
import ./isbn
import ./number { Number }
import ./shelf_mark
import ./spelling {
  always_ends_cell, begins_with_exponent, blanks, dashes, digits_of, gaps, hyphens, spaces, spells,
}

// An old ISBN begins with three zeros at most, and a barcode scanner adds five digits to a new one.
const fewest_digits = 7
const most_digits = 18

const phone_number_groups: List<Size> = [3, 3, 4]

const digit = ascii_set("0123456789")
const digit_or_point = ascii_set("0123456789.")
const letter_or_digit = ascii_set_where(c => c is 'a'..='z' | 'A'..='Z' | '0'..='9')

const points: List<Text> = [".", ","]

// What a cell may have on either side, on a line that tabs don't divide.
const cell_edges: List<Text> = [`"`, ";", "; ", "|", "| ", " |", ", ", " / ", " - ", " – ", " — "]

// `start` and `end` are offsets in the line's bytes.
pub data Found { start: Size, end: Size, number: Number }

pub fn numbers_in(line: Str) -> List<Found> {
  claim every found in result {
    found.is_written_in(line) and found.keeps_to_its_csv_cell(line)
  }

  claim every found in result { shelf_mark.are_outside(line, found.start, found.end) }

  // Digits that an exponent follows are only the start of some number, so they never name a book.
  claim every found in result { not begins_with_exponent(line.bytes[found.end..]) }
  claim every found in result { found.start < line.size }
  claim every at in 1..result.size { result[at - 1].end <= result[at].start }

  var found = List<Found>(), start: Size = 0
  while start < line.size {
    invariant every earlier in found {
      earlier.is_written_in(line) and earlier.keeps_to_its_csv_cell(line) and earlier.end <= start
    }

    if not line[start].is_digit() {
      start += 1
    } else if end_of_call_number(line, start) is some(end) {
      start = end
    } else if read_up_to_rival(line, start) is some(next) {
      start = next.end
      found.push(next)
    } else {
      start = line.bytes.skip(start, digit)
    }
  }

  found
}

// Returns what's left of a text when its numbers are cut out.
pub fn parts_between(text: Str, numbers: [Found]) -> List<Str> {
  var parts = List<Str>(), from: Size = 0
  for found in numbers {
    parts.push(text[from..found.start])
    from = found.end
  }

  parts.push(text[from..])
  parts
}

// Reads the one number that the reader typed from a book. No spreadsheet gave that its hyphens, so
// with them it may end in any number of zeros.
pub fn typed_number(text: Str) -> Number {
  [found] = numbers_in(text) else return :missing
  written = text[found.start..found.end]
  if found.number is :rounded(_) and has_any(written, dashes) {
    number.at_face_value(Text.from_chars(written.char_list().filter(c => c.is_digit())))
  } else {
    found.number
  }
}

pub spec fn Found.is_written_in(self, line: [u8]) -> Bool {
  @start <= @end <= line.size and spells(line[@start..@end], @number)
}

// On a line without tabs, a number that stands next to a bare comma has no comma inside it.
pub spec fn Found.keeps_to_its_csv_cell(self, line: [u8]) -> Bool {
  follows_comma = line.get(@start - 1) == ','
  precedes_comma = line.get(@end) == ',' and line.get(@end + 1) != ' '
  line.has('\t')
    or not (follows_comma or precedes_comma)
    or every at in @start..@end { line.get(at) != ',' }
}

spec fn Found.is_read_at(self, line: Str, start: Size) -> Bool {
  @start == start
    and @is_written_in(line)
    and @keeps_to_its_csv_cell(line)
    and shelf_mark.are_outside(line, start, @end)
    and not begins_with_exponent(line.bytes[@end..])
}

// Passes over the "4034.E5" of "PR4034.E5". A spreadsheet that shows no decimals writes "1.E+13".
fn end_of_call_number(line: Str, start: Size) -> Size? {
  point = line.bytes.skip(start, digit)
  if point - start > 4 or not line[point..].starts_with(".E") { return none }
  end = line.bytes.skip(point + 2, digit)
  if end > point + 2 { end } else { none }
}

// A number stops short of any ISBN that has a better right to its last digits. So the 3 of
// "Dune 3 0-9752298-0-X" begins none.
fn read_up_to_rival(line: Str, start: Size) -> Found? {
  claim if result is some(found) { found.is_read_at(line, start) }

  found = try read_at(line, start)
  for at in start + 1..found.end {
    if line[at].is_digit() and not line[at - 1].is_digit() and has_rival_at(found, line, at) {
      return read_in_cell(line, start, at)
    }
  }

  found
}

// `at` is where one of the number's later groups of digits begins.
fn has_rival_at(found: Found, line: Str, at: Size) -> Bool {
  before = line[..at]
  is_after_hyphen = hyphens.any(hyphen => before.ends_with(hyphen))
  if is_after_hyphen and line[at] != '9' { return false }
  if not gaps.any(gap => before.ends_with(gap)) { return false }
  rival = read_at(line, at) else return false
  shared = line.bytes[at..found.end].count(byte => letter_or_digit.has(byte))
  left_over = rival.number.digits().size - shared

  // What was left of the thirteen would be taken for an old ISBN.
  if rival.is_thirteen() and left_over >= 10 and not (found.is_thirteen() and found.is_intact()) {
    return true
  }

  if is_after_hyphen or not rival.is_intact() { return false }

  // A valid ISBN after a space is read whole, unless all of it is part of thirteen digits. If it's
  // an old one with spaces of its own, it may as well be this number's end and a count of copies.
  is_unspaced = not has_any(line[at..rival.end], blanks)
  if found.is_thirteen() {
    is_unspaced and left_over > 0
  } else {
    is_unspaced or rival.is_thirteen()
  }
}

fn Found.is_intact(self) -> Bool { @number is :intact(_, _) }

fn Found.is_thirteen(self) -> Bool { is_thirteen(@number.digits()) }

fn is_thirteen(digits: Str) -> Bool { digits.size == 13 and isbn.has_book_prefix(digits) }

// Thirteen digits that begin with 978 or 979 are one number, so that no ten of them pass for an old
// ISBN. Eleven or twelve never would, and aren't completed by the start of "8 copies" or "5.99".
fn read_at(line: Str, start: Size) -> Found? {
  claim if result is some(found) { found.is_read_at(line, start) }

  usual = read_in_cell(line, start, line.size)
  size = usual?.number.digits().size else 0
  if size >= 13 { return usual }
  thirteen = read_thirteen(line, start) else return usual
  if size > 10 and leads_on(line[thirteen.end..]) { usual } else { thirteen }
}

fn leads_on(after: Str) -> Bool {
  shelf_mark.goes_on(after) or (strip_any(after, spaces) else "").bytes.skip(0, letter_or_digit) > 0
}

// Reads "979 - 8886451016", or "978-1-940301 12-9".
fn read_thirteen(line: Str, start: Size) -> Found? {
  claim if result is some(found) { found.is_read_at(line, start) }

  if line[start] != '9' { return none }
  (digits, rest) = cut_thirteen(line[start..])
  end = line.size - rest.size
  if not is_thirteen(digits) or begins_with_exponent(rest) { return none }

  // These may reach over a " - " into the next cell, so even "518.0" is a shelf mark here.
  if shelf_mark.overlaps(line, start, end) or shelf_mark.end_of(line, end - 3) is not none {
    return none
  }

  Found { start, end, number: number.from_digits(digits, has_any(line[start..end], dashes)) }
}

// A comma may be a decimal point, or group the thousands, or end a CSV file's cell.
fn read_in_cell(line: Str, start: Size, limit: Size) -> Found? {
  claim if result is some(found) { found.is_read_at(line, start) }

  found = read_between(line, start, limit) else {
    // With the next cells taken for more thousands, "9.780.141.439.518" may have been too long, or
    // have run into a shelf mark.
    end = line.bytes[..limit].skip(start, digit_or_point)
    return if line.bytes.get(end) == ',' { read_between(line, start, end) } else { none }
  }

  comma = line.bytes[start..found.end].find(',') else return found
  if owns_its_commas(found, line) { found } else { read_between(line, start, start + comma) }
}

fn read_between(line: Str, start: Size, limit: Size) -> Found? {
  claim if result is some(found) {
    found.start == start and found.end <= limit and found.is_written_in(line)
  }

  claim if result is some(found) { shelf_mark.are_outside(line, start, found.end) }
  claim if result is some(found) { not begins_with_exponent(line.bytes[found.end..]) }

  (number, rest) = try read_number(line[start..limit])
  end = limit - rest.size
  if shelf_mark.overlaps(line, start, end) or begins_with_exponent(line[end..]) { return none }
  Found { start, end, number }
}

fn owns_its_commas(found: Found, line: Str) -> Bool {
  if line.has('\t') { return true }
  (before, after) = (line[..found.start], line[found.end..])
  if before.ends_with(",") or (after.starts_with(",") and not after.starts_with(", ")) {
    return false
  }

  opens_cell = before.is_blank() or cell_edges.any(edge => before.ends_with(edge))
  closes_cell = after.is_blank() or cell_edges.any(edge => after.starts_with(edge))

  // Only the digits tell "Emma 9,78014E+12" from the two cells of "Volume 5,1E+13".
  (opens_cell and closes_cell) or found.is_thirteen()
}

// Each reader returns the number that the text begins with, and the text that follows it.
fn read_number(text: Str) -> (Number, Str)? {
  claim if result is some((number, rest)) { begins_with_number(text, number, rest) }

  read_scientific(text) else read_thousands(text) else read_grouped(text) else read_plain(text)
}

// Reads "9.78014E+12", or "9,78014e12".
fn read_scientific(text: Str) -> (Number, Str)? {
  claim if result is some((number, rest)) { begins_with_number(text, number, rest) }

  (whole, after_whole) = cut_digits(text)
  (fraction, after_fraction) = cut_digits(strip_mark(after_whole, points) else after_whole)
  (power, rest) = cut_digits(try strip_mark(after_fraction, ["E+", "e+", "E", "e"]))
  size = whole.size + try u8.of(try power.to_int())
  if not (fewest_digits <= size <= most_digits) { return none }

  shown = whole + fraction
  kept = shown.first_bytes(size)

  // A number that has a fraction isn't a book's.
  if shown.bytes[kept.size..].any(byte => byte != '0') { return none }
  (number.from_scientific(kept, size), rest)
}

// Reads "9,780,141,439,518", or "9.780.141.439.518".
fn read_thousands(text: Str) -> (Number, Str)? {
  claim if result is some((number, rest)) { begins_with_number(text, number, rest) }

  (first, after_first) = cut_digits(text)
  var digits: Text = first, rest = after_first
  while strip_mark(rest, points) is some(after_point) {
    invariant passes_over(text, digits, rest)

    (group, after_group) = cut_digits(after_point)
    if group.size != 3 or strip_mark(after_group, hyphens) is not none { break }
    digits += group
    rest = after_group
  }

  if first.size > 3 or not (fewest_digits <= digits.size <= most_digits) { return none }
  (number.from_digits(digits), skip_empty_fraction(rest))
}

// Reads "978-0-14-143951-8", or "0 14 143951 3". A space also parts a number from a year or a price
// beside it, so digits are joined across one only if that gives them the shape of an ISBN.
fn read_grouped(text: Str) -> (Number, Str)? {
  claim if result is some((number, rest)) { begins_with_number(text, number, rest) }

  (first, after_first) = cut_group(text)
  var groups: List<Text> = [first], rest = after_first, has_spaces = false, has_hyphens = false
  var longest: (Number, Str)? = none
  loop {
    invariant passes_over(text, groups.join(""), rest)

    after_hyphen = strip_mark(rest, hyphens)
    (group, after_group) = cut_group(after_hyphen else strip_mark(rest, spaces) else "")
    is_first_space = after_hyphen is none and not has_spaces
    if not can_join(groups.join(""), group, is_first_space) { return longest }

    if after_hyphen is none { has_spaces = true } else { has_hyphens = true }
    groups.push(group)
    rest = after_group
    if has_isbn_shape(groups, has_spaces) {
      longest = (number.from_digits(groups.join(""), has_hyphens), rest)
    }
  }
}

fn can_join(digits: Str, group: Str, is_first_space: Bool) -> Bool {
  if group.is_empty() or digits.size >= 14 or digits.ends_with("X") { return false }

  // What follows a long unspaced run is a count of copies, say, and not its missing digit.
  if is_first_space and digits.size >= 9 { return false }
  group.size < 10 or isbn.has_book_prefix(digits)
}

fn has_isbn_shape(groups: [Text], has_spaces: Bool) -> Bool {
  sizes = groups.map(group => group.size)
  if not has_spaces {
    return 9 <= sizes.sum() <= 14 and sizes != phone_number_groups
  }

  if isbn.has_book_prefix(groups.join("")) { return sizes.sum() is 12 | 13 }
  sizes.sum() == 10 and sizes is [_, _, _, 1]
}

// Reads "9780141439518", or "9780141439518.00".
fn read_plain(text: Str) -> (Number, Str)? {
  claim if result is some((number, rest)) { begins_with_number(text, number, rest) }

  (digits, rest) = cut_group(text)
  if not (fewest_digits <= digits.size <= most_digits) { return none }
  (number.from_digits(digits), skip_empty_fraction(rest))
}

fn cut_digits(text: Str) -> (Str, Str) {
  claim passes_over(text, result.0, result.1)

  end = text.bytes.skip(0, digit)
  (text[..end], text[end..])
}

// An X after the digits is a check digit, unless it begins a word.
fn cut_group(text: Str) -> (Text, Str) {
  claim passes_over(text, result.0, result.1) and passes_no_comma(text, result.1)

  (digits, rest) = cut_digits(text)
  after_x = strip_any(rest, ["X", "x"]) else return (digits, rest)
  if after_x.bytes.skip(0, letter_or_digit) > 0 { (digits, rest) } else { ("{digits}X", after_x) }
}

fn skip_empty_fraction(text: Str) -> Str {
  claim passes_over(text, "", result)
    or passes_over(text, "0", result)
    or passes_over(text, "00", result)

  (fraction, rest) = cut_digits(strip_mark(text, points) else "")
  if fraction is "0" | "00" and strip_mark(rest, hyphens) is none { rest } else { text }
}

// Takes whole groups and the gaps between them, until there are thirteen digits or more.
fn cut_thirteen(text: Str) -> (Text, Str) {
  claim passes_over(text, result.0, result.1) and passes_no_comma(text, result.1)

  var digits = "", rest = text
  while digits.size < 13 {
    invariant passes_over(text, digits, rest) and passes_no_comma(text, rest)

    if strip_mark(rest, gaps) is some(after_gap) {
      rest = after_gap
      continue
    }

    (group, after_group) = cut_group(rest)
    digits += group
    rest = after_group
    if group.is_empty() or group.ends_with("X") { break }
  }

  (digits, rest)
}

fn has_any(text: Str, marks: [Text]) -> Bool { marks.any(mark => text.contains(mark)) }

fn strip_mark(text: Str, marks: [Text]) -> Str? {
  proved require every mark in marks {
    every byte in mark.bytes {
      byte is not '0'..='9' | 'X' | 'x' and not always_ends_cell(byte)
    }
  }

  claim if result is some(rest) { passes_over(text, "", rest) }

  strip_any(text, marks)
}

fn strip_any(text: Str, prefixes: [Text]) -> Str? {
  claim if result is some(rest) {
    any prefix in prefixes { text.bytes == prefix.bytes + rest.bytes }
  }

  prefix = try prefixes.first_where(prefix => text.starts_with(prefix))
  text[prefix.size..]
}

spec fn begins_with_number(text: [u8], number: Number, rest: [u8]) -> Bool {
  opaque
  rest.size <= text.size and spells(text[..text.size - rest.size], number)
}

// On the way from `text` to `rest` there are just these digits, and no end of a cell.
spec fn passes_over(text: [u8], digits: [u8], rest: [u8]) -> Bool {
  opaque
  end = text.size - rest.size
  end >= 0
    and text[end..] == rest
    and digits_of(text[..end]) == digits
    and not text[..end].any(always_ends_cell)
}

spec fn passes_no_comma(text: [u8], rest: [u8]) -> Bool {
  rest.size <= text.size
    and text[text.size - rest.size..] == rest
    and every at in 0..text.size - rest.size { text[at] != ',' }
}

proof fn passes_over_both(text: [u8], first: [u8], middle: [u8], second: [u8], rest: [u8]) {
  about passes_over(text, first, middle), passes_over(middle, second, rest)

  require passes_over(text, first, middle) and passes_over(middle, second, rest)

  claim passes_over(text, first + second, rest)
}

proof fn passes_over_number(text: [u8], digits: [u8], number: Number, rest: [u8]) {
  about passes_over(text, digits, rest), begins_with_number(text, number, rest)

  require passes_over(text, digits, rest)
  require number.shown().is_prefix_of(digits) and number.names_its_book()

  claim begins_with_number(text, number, rest)
}
