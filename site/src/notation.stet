// Reads a number in each of the ways that one is written. A reader returns the number that its text
// begins with, and the text that follows. What stands around a number is for scan.stet to judge.
import ./isbn
import ./number { Number }
import ./spelling { always_ends_cell, digits_of, gaps, hyphens, plain_spaces, spells }

// An old ISBN begins with three zeros at most, and a barcode scanner adds five digits to a new one.
const fewest_digits_read = 7
const most_digits_read = 18

const phone_number_groups: List<Size> = [3, 3, 4]

const digit = ascii_set("0123456789")
const letter_or_digit = ascii_set_where(c => c is 'a'..='z' | 'A'..='Z' | '0'..='9')

const points: List<Text> = [".", ","]

pub fn read(text: Str) -> (Number, Str)? {
  claim if result is some((number, rest)) { begins_with_number(text, number, rest) }

  read_scientific(text) else read_thousands(text) else read_grouped(text) else read_plain(text)
}

// Reads "9.78014E+12", or "9,78014e12".
fn read_scientific(text: Str) -> (Number, Str)? {
  claim if result is some((number, rest)) { begins_with_number(text, number, rest) }

  (whole, after_whole) = cut_digits(text)
  (fraction, after_fraction) = cut_digits(strip_mark(after_whole, points) else after_whole)
  (power, rest) = cut_digits(try strip_mark(after_fraction, ["E+", "e+", "E", "e"]))
  size = whole.size + try u8.of(try power.to_int())
  if not (fewest_digits_read <= size <= most_digits_read) { return none }

  shown = whole + fraction
  kept = shown.first_bytes(size)

  // A number that has a fraction isn't a book's.
  if shown.bytes[kept.size..].any(byte => byte != '0') { return none }
  (number.from_scientific(kept, size), rest)
}

// Reads "9,780,141,439,518", or "9.780.141.439.518".
fn read_thousands(text: Str) -> (Number, Str)? {
  claim if result is some((number, rest)) { begins_with_number(text, number, rest) }

  (first, after_first) = cut_digits(text)
  var digits: Text = first, rest = after_first
  while strip_mark(rest, points) is some(after_point) {
    invariant passes_over(text, digits, rest)

    (group, after_group) = cut_digits(after_point)
    if group.size != 3 or strip_mark(after_group, hyphens) is not none { break }
    digits += group
    rest = after_group
  }

  if first.size > 3 or not (fewest_digits_read <= digits.size <= most_digits_read) { return none }
  (number.from_digits(digits), skip_empty_fraction(rest))
}

// Reads "978-0-14-143951-8", or "0 14 143951 3". A space also parts a number from a year or a price
// beside it, so digits are joined across one only if that gives them the shape of an ISBN.
fn read_grouped(text: Str) -> (Number, Str)? {
  claim if result is some((number, rest)) { begins_with_number(text, number, rest) }

  (first, after_first) = cut_group(text)
  var groups: List<Text> = [first], rest = after_first, has_spaces = false, has_hyphens = false
  var longest: (Number, Str)? = none
  loop {
    invariant passes_over(text, groups.join(""), rest)

    after_hyphen = strip_mark(rest, hyphens)
    (group, after_group) = cut_group(after_hyphen else strip_mark(rest, plain_spaces) else "")
    is_first_space = after_hyphen is none and not has_spaces
    if not can_join(groups.join(""), group, is_first_space) { return longest }

    if after_hyphen is none { has_spaces = true } else { has_hyphens = true }
    groups.push(group)
    rest = after_group
    if has_isbn_shape(groups, has_spaces) {
      longest = (number.from_digits(groups.join(""), has_hyphens), rest)
    }
  }
}

fn can_join(digits: Str, group: Str, is_first_space: Bool) -> Bool {
  if group.is_empty() or digits.size >= 14 or digits.ends_with("X") { return false }

  // What follows a long unspaced run is a count of copies, say, and not its missing digit.
  if is_first_space and digits.size >= 9 { return false }
  group.size < 10 or isbn.has_book_prefix(digits)
}

fn has_isbn_shape(groups: [Text], has_spaces: Bool) -> Bool {
  sizes = groups.map(group => group.size)
  if not has_spaces {
    return 9 <= sizes.sum() <= 14 and sizes != phone_number_groups
  }

  if isbn.has_book_prefix(groups.join("")) { return sizes.sum() is 12 | 13 }
  sizes.sum() == 10 and sizes is [_, _, _, 1]
}

// Reads "9780141439518", or "9780141439518.00".
fn read_plain(text: Str) -> (Number, Str)? {
  claim if result is some((number, rest)) { begins_with_number(text, number, rest) }

  (digits, rest) = cut_group(text)
  if not (fewest_digits_read <= digits.size <= most_digits_read) { return none }
  (number.from_digits(digits), skip_empty_fraction(rest))
}

fn cut_digits(text: Str) -> (Str, Str) {
  claim passes_over(text, result.0, result.1)

  end = text.bytes.skip(0, digit)
  (text[..end], text[end..])
}

// An X after the digits is a check digit, unless it begins a word.
fn cut_group(text: Str) -> (Text, Str) {
  claim passes_over(text, result.0, result.1) and passes_no_comma(text, result.1)

  (digits, rest) = cut_digits(text)
  after_x = strip_any(rest, ["X", "x"]) else return (digits, rest)
  if begins_with_word(after_x) { (digits, rest) } else { ("{digits}X", after_x) }
}

// A number counts as a word here.
pub fn begins_with_word(text: Str) -> Bool { text.bytes.skip(0, letter_or_digit) > 0 }

fn skip_empty_fraction(text: Str) -> Str {
  claim passes_over(text, "", result)
    or passes_over(text, "0", result)
    or passes_over(text, "00", result)

  (fraction, rest) = cut_digits(strip_mark(text, points) else "")
  if fraction is "0" | "00" and strip_mark(rest, hyphens) is none { rest } else { text }
}

// Takes whole groups and the gaps between them, until there are thirteen digits or more.
pub fn cut_thirteen(text: Str) -> (Text, Str) {
  claim passes_over(text, result.0, result.1) and passes_no_comma(text, result.1)

  var digits = "", rest = text
  while digits.size < 13 {
    invariant passes_over(text, digits, rest) and passes_no_comma(text, rest)

    if strip_mark(rest, gaps) is some(after_gap) {
      rest = after_gap
      continue
    }

    (group, after_group) = cut_group(rest)
    digits += group
    rest = after_group
    if group.is_empty() or group.ends_with("X") { break }
  }

  (digits, rest)
}

fn strip_mark(text: Str, marks: [Text]) -> Str? {
  proved require every mark in marks {
    every byte in mark.bytes {
      byte is not '0'..='9' | 'X' | 'x' and not always_ends_cell(byte)
    }
  }

  claim if result is some(rest) { passes_over(text, "", rest) }

  strip_any(text, marks)
}

pub fn strip_any(text: Str, prefixes: [Text]) -> Str? {
  claim if result is some(rest) {
    any prefix in prefixes { text.bytes == prefix.bytes + rest.bytes }
  }

  prefix = try prefixes.first_where(prefix => text.starts_with(prefix))
  text[prefix.size..]
}

pub spec fn begins_with_number(text: [u8], number: Number, rest: [u8]) -> Bool {
  opaque
  rest.size <= text.size and spells(text[..text.size - rest.size], number)
}

// On the way from `text` to `rest` there are just these digits, and no end of a cell.
pub spec fn passes_over(text: [u8], digits: [u8], rest: [u8]) -> Bool {
  opaque
  end = text.size - rest.size
  end >= 0
    and text[end..] == rest
    and digits_of(text[..end]) == digits
    and not text[..end].any(always_ends_cell)
}

pub spec fn passes_no_comma(text: [u8], rest: [u8]) -> Bool {
  rest.size <= text.size
    and text[text.size - rest.size..] == rest
    and every at in 0..text.size - rest.size { text[at] != ',' }
}

proof fn passes_over_both(text: [u8], first: [u8], middle: [u8], second: [u8], rest: [u8]) {
  about passes_over(text, first, middle), passes_over(middle, second, rest)

  require passes_over(text, first, middle) and passes_over(middle, second, rest)

  claim passes_over(text, first + second, rest)
}

proof fn passes_over_number(text: [u8], digits: [u8], number: Number, rest: [u8]) {
  about passes_over(text, digits, rest), begins_with_number(text, number, rest)

  require passes_over(text, digits, rest)
  require number.shown().is_prefix_of(digits) and number.names_its_book()

  claim begins_with_number(text, number, rest)
}
