// Takes what may be a book number out of a title or a note. `scan` only finds the shapes that it
// knows, so a badly damaged number is left among the words, where nothing has checked it.
import unicode
import ./scan { Found }
import ./shelf_mark
import ./spelling { plain_spaces }

// This is an old ISBN that has lost a digit. A date, or a span of years, has one fewer.
const fewest_digits_left_out = 9

const notice: List<Char> = "[number left out]".char_list()

pub fn remove(text: Str) -> Text {
  claim has_none(result.char_list())
  claim if has_few_digits(text.char_list()) { result.char_list() == text.char_list() }
  claim if is_harmless(text.char_list()) { result.char_list() == text.char_list() }

  Text.from_chars(remove_from(text.char_list()))
}

// A row's title and notes are whole, so they may have a number such as 9.78014E+12, which stands
// for more digits than it shows.
pub fn remove_scientific(text: Str) -> Text {
  claim if not has_scientific(text) { result == text }

  numbers = scan.numbers_in(text).filter(found => is_scientific_isbn(found, text))
  if numbers.is_empty() { return text }
  scan.parts_between(text, numbers).join(Text.from_chars(notice))
}

pub spec fn has_scientific(text: Str) -> Bool {
  any found in scan.numbers_in(text) { is_scientific_isbn(found, text) }
}

fn is_scientific_isbn(found: Found, text: Str) -> Bool {
  text.bytes[found.start..found.end].any(byte => byte is 'E' | 'e')
    and fewest_digits_left_out <= found.number.digits().size <= 13
}

// Nowhere are there nine digits with nothing between them that ends a number, unless all the digits
// in that row are a shelf mark's and its year's.
pub spec fn has_none(chars: [Char]) -> Bool {
  every from in 0..=chars.size {
    every to in from..=chars.size {
      if is_stretch(chars, from, to) {
        chars[from..to].count(is_digit) < 9 or is_shelf_mark(chars[from..to])
      }
    }
  }
}

pub spec fn has_few_digits(chars: [Char]) -> Bool { chars.count(is_digit) < 8 }

// Each row of digits has under eight of them, or is a shelf mark that runs on into nothing.
pub spec fn is_harmless(chars: [Char]) -> Bool {
  every from in 0..=chars.size {
    every to in from..=chars.size {
      if is_stretch(chars, from, to) {
        has_few_digits(chars[from..to])
          or (is_shelf_mark(chars[from..to]) and not runs_on(chars[from..to], chars[to..]))
      }
    }
  }
}

// Whether this is all that lies between one end of a number and the next.
spec fn is_stretch(chars: [Char], from: Int, to: Int) -> Bool {
  (from == 0 or ends_row(chars, from - 1))
    and (to == chars.size or ends_row(chars, to))
    and every at in from..to { not ends_row(chars, at) }
}

// A comma or a space alone may group a number's digits, but the two together part it from the next.
spec fn ends_row(chars: [Char], at: Int) -> Bool {
  ends_number(chars[at]) or (at > 0 and chars[at - 1] == ',' and is_space(chars[at]))
}

fn is_space(c: Char) -> Bool { plain_spaces.has("{c}") }

// Whether a stretch's digits, from the first to the last, are just a shelf mark and any year.
fn is_shelf_mark(stretch: [Char]) -> Bool {
  first = stretch.find_where(is_digit) else return false
  last = stretch.find_last_where(is_digit) else panic("it has digits")
  shelf_mark.is_whole(Text.from_chars(stretch[first..=last]))
}

// A letter ends a stretch, but may be an exponent's E or a check digit. After a space it's taken
// for the start of an author's name, as in "320.54092 X".
fn runs_on(stretch: [Char], after: [Char]) -> Bool {
  last = stretch.last() else return false
  if begins_with_check_x(after) { return not plain_spaces.has("{last}") }
  last.is_digit() and shelf_mark.goes_on(Text.from_chars(after[..min(3, after.size)]))
}

// A number in full-width or Arabic digits is as much a number, though the scanner can't read it.
fn is_digit(c: Char) -> Bool {
  if Int(c) < 128 { c.is_digit() } else { unicode.is_digit(c) }
}

// The dot is the one that a label puts between two cells.
fn ends_number(c: Char) -> Bool {
  // `has_none` relies on this, so a space, a hyphen or a point must never count.
  claim if result {
    unicode.is_letter(c) or ['·', '(', ')', '[', ']', ':', ';'].has(c)
  }

  c is '·' | '(' | ')' | '[' | ']' | ':' | ';' or (not c.is_digit() and unicode.is_letter(c))
}

fn remove_from(chars: [Char]) -> List<Char> {
  claim has_none(result)
  claim if has_few_digits(chars) or is_harmless(chars) { result == chars }

  var kept = List<Char>(), rest = chars
  while first_end(rest) is some(end) {
    invariant has_none(kept) and (kept.is_empty() or ends_row(kept, kept.size - 1))
    invariant if has_few_digits(chars) { kept + rest == chars and has_few_digits(rest) }
    invariant if is_harmless(chars) { kept + rest == chars }

    // While nothing has been taken out, the next piece is one of the text's own stretches.
    prove if is_harmless(chars) {
      is_stretch(chars, kept.size, kept.size + end)
        and chars[kept.size..kept.size + end] == rest[..end]
        and chars[kept.size + end..] == rest[end..]
    }

    piece = remove_from_stretch(rest[..end], rest[end..])
    proof none_across_an_end(kept, piece)
    kept.append(piece)
    proof none_with_an_end(kept, rest[end])
    kept.push(rest[end])
    rest = rest[end + 1..]
  }

  // What's left is the text's last stretch.
  prove if is_harmless(chars) {
    is_stretch(chars, kept.size, chars.size) and chars[kept.size..] == rest
  }

  last = remove_from_stretch(rest, [])
  proof none_across_an_end(kept, last)
  kept + last
}

// Returns where the first row of digits ends, if that's before the text does.
fn first_end(chars: [Char]) -> Size? {
  claim is_stretch(chars, 0, result else chars.size)
  claim if result is some(end) { end < chars.size }

  for at, c in chars {
    if ends_number(c) or (at > 0 and chars[at - 1] == ',' and is_space(c)) { return at }
  }

  none
}

// `stretch` has only digits, spaces and marks. Those around its number are kept.
fn remove_from_stretch(stretch: [Char], after: [Char]) -> List<Char> {
  proved require is_stretch(stretch, 0, stretch.size)

  claim has_none(result)
  claim if stretch.last() == ',' { result.last() == ',' }
  claim if has_few_digits(stretch) { result == stretch }
  claim if is_shelf_mark(stretch) and not runs_on(stretch, after) { result == stretch }

  count = stretch.count(is_digit) + if begins_with_check_x(after) { 1 } else { 0 }
  if count < fewest_digits_left_out { return stretch }
  if is_shelf_mark(stretch) and not runs_on(stretch, after) { return stretch }
  first = stretch.find_where(is_digit) else panic("it has digits")
  last = stretch.find_last_where(is_digit) else panic("it has digits")
  stretch[..first] + notice + stretch[last + 1..]
}

fn begins_with_check_x(chars: [Char]) -> Bool {
  chars is ['X' | 'x', ..] and not (chars.get(1) is some(next) and unicode.is_letter(next))
}

proof fn none_across_an_end(left: [Char], right: [Char]) {
  require has_none(left) and has_none(right)
  require left.is_empty() or ends_row(left, left.size - 1)
  claim has_none(left + right)

  // No stretch reaches across the join, so each is one of the left's or the right's.
  spec both = left + right
  prove every from in 0..=both.size {
    every to in from..=both.size {
      if is_stretch(both, from, to) {
        if to <= left.size {
          is_stretch(left, from, to) and both[from..to] == left[from..to]
        } else {
          from >= left.size
            and is_stretch(right, from - left.size, to - left.size)
            and both[from..to] == right[from - left.size..to - left.size]
        }
      }
    }
  }
}

proof fn none_with_an_end(chars: [Char], end: Char) {
  require has_none(chars) and ends_row(chars + [end], chars.size)
  claim has_none(chars + [end])
}
