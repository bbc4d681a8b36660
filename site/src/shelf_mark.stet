// What a shelf mark is, such as the 940.5318092 of "940.5318092 WIE".
import ./spelling { exponents, hyphens, plain_spaces }

const digit = ascii_set("0123456789")

const joiners: List<Text> = ["."] + hyphens

// Returns where the shelf mark that begins at `start` ends, if there is one.
pub fn end_of(text: [u8], start: Size) -> Size? {
  // It's three digits, a point, and one to nine digits.
  claim if result is some(end) {
    start + 5 <= end <= min(start + 13, text.size) and every at in start..end {
      if at == start + 3 { text[at] == '.' } else { text[at].is_digit() }
    }
  }

  point = start + 3
  if text.get(point) != '.' or text.skip(start, digit) != point { return none }
  end = text.skip(point + 1, digit)
  if not (1 <= end - (point + 1) <= 9) { return none }
  if follows_digits(text[..start]) or goes_on(text[end..]) { none } else { end }
}

fn follows_digits(before: [u8]) -> Bool {
  before.last()?.is_digit() == true
    or joiners.any(joiner => before.strip_suffix(joiner)?.last()?.is_digit() == true)
}

// Whether the digits before this text go on into an exponent, or are joined to more.
pub fn goes_on(after: [u8]) -> Bool {
  (joiners + exponents).any(link => after.strip_prefix(link)?.first()?.is_digit() == true)
}

pub fn is_in(text: [u8]) -> Bool {
  claim result == any at in 0..text.size { end_of(text, at) is not none }

  for at in 0..text.size {
    if end_of(text, at) is not none { return true }
  }

  false
}

// Whether the text is one shelf mark, with nothing else but perhaps a space and a year.
pub fn is_whole(text: [u8]) -> Bool {
  end = end_of(text, 0) else return false
  end == text.size
    or plain_spaces.any(space => text[end..].strip_prefix(space) is some(year) and is_year(year))
}

fn is_year(text: [u8]) -> Bool { text.size == 4 and text.all(byte => byte.is_digit()) }

// Whether a number that's written from `start` to `end` would take any of a shelf mark.
pub fn overlaps(line: [u8], start: Size, end: Size) -> Bool {
  claim result == not are_outside(line, start, end)

  // A mark that begins any earlier has ended by `start`.
  for at in max(start - 12, 0)..end {
    mark_end = end_of(line, at) else continue
    if start < mark_end and not (start < at and may_end_a_number(line[at..mark_end])) {
      return true
    }
  }

  false
}

// Whether the line's shelf marks are all outside the number that's written from `start` to `end`.
pub spec fn are_outside(line: [u8], start: Int, end: Int) -> Bool {
  every at in 0..line.size {
    if end_of(line, at) is some(mark_end) {
      mark_end <= start or end <= at or (start < at and may_end_a_number(line[at..mark_end]))
    }
  }
}

// A spreadsheet that shows cents writes 9,780,141,439,518.00, and that number keeps its last group.
pub fn may_end_a_number(mark: [u8]) -> Bool { mark.ends_with(".0") or mark.ends_with(".00") }

// A mark has no divider in it, so one that's in a line is in one of its cells too.
pub proof fn outside_in_a_cell(line: [u8], from: Size, to: Size, start: Size, end: Size) {
  require from <= to <= line.size and start <= end <= to - from
  require from == 0 or line[from - 1] is '\t' | ',' | ';'
  require to == line.size or line[to] is '\t' | ',' | ';'
  require are_outside(line[from..to], start, end)

  claim are_outside(line, start + from, end + from)
}
