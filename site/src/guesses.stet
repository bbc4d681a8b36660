// Suggests which book an entry may mean. Nothing here puts a book on a list.
import ./catalog { Catalog }
import ./entries { Entry }
import ./isbn { Isbn }
import ./number { Number, Rounded, with_zeros }

// 9.78E+12 fits nearly every book, and nobody would read through more guesses than this.
const max_guesses = 12

const symbols = "0123456789X"

// A position counts from 0, in the longer of the damaged number and the repaired one.
pub type Repair =
  | restore_zeros
  | change(at: Size)
  | swap(at: Size)
  | insert(at: Size)
  | remove(at: Size)
  | complete_rounded
  | match_title

// `digits` is the repaired number, in the same form as the damaged one.
pub data Guess { key book: Isbn, digits: Text, repair: Repair }

// Returns the likeliest guess first.
pub fn for_entry(entry: Entry, catalog: Catalog) -> List<Guess> {
  claim every guess in result {
    catalog.holds(guess.book) or (entry.number is :lost_zeros(_, book) and guess.book == book)
  }

  // Digits that were rounded away only ever come from a number in the holdings.
  claim if entry.number is :rounded(_) {
    every guess in result { catalog.holds(guess.book) }
  }

  titled = catalog.rows_titled(entry.label).filter_map(row => row.number.intact_book())
  var proposed = from_digits(entry.number, titled, catalog)
  for book in titled {
    proposed.push(Guess { book, digits: book, repair: :match_title })
  }

  proposed.sort_by(guess => rank(guess.repair, titled.has(guess.book)))

  var guesses = List<Guess>()
  for guess in proposed {
    is_new = not guesses.any(other => other.book == guess.book)
    if is_new and guesses.size < max_guesses and is_worth_offering(guess, entry.number, catalog) {
      guesses.push(guess)
    }
  }

  guesses
}

fn is_worth_offering(guess: Guess, number: Number, catalog: Catalog) -> Bool {
  match number {
    :intact(_, book) if book == guess.book => false
    :lost_zeros(_, book) if book == guess.book => true
    else => catalog.holds(guess.book)
  }
}

table rank(repair: Repair, title_agrees: Bool) -> Int {
  :match_title   | _    => 2
  _              | true => 0
  :restore_zeros | _    => 1
  _              | _    => 3
}

// `titled` has the held books whose title is the entry's.
fn from_digits(number: Number, titled: [Isbn], catalog: Catalog) -> List<Guess> {
  match number {
    :missing => []
    :rounded(rounded) => {
      fitting =
        titled.filter(book => rounded.could_be(book)) + catalog.books_fitting(rounded, max_guesses)
      fitting.map(book => completion(rounded, book))
    }
    :lost_zeros(digits, book) =>
      [Guess { book, digits: with_zeros(digits), repair: :restore_zeros }] + slips(digits)
    // Even an intact number may have slipped, since the check misses a swap of digits that are 5
    // apart.
    else => slips(number.digits())
  }
}

fn completion(rounded: Rounded, book: Isbn) -> Guess {
  is_old_form = rounded.kept.size + rounded.lost <= 10
  digits = if is_old_form and isbn.ten_digit_form(book) is some(ten) { ten } else { book }
  Guess { book, digits, repair: :complete_rounded }
}

// Returns the valid numbers that are one slip away, once any leading zeros are back.
fn slips(written: Str) -> List<Guess> {
  tries = same_length_slips(with_zeros(written)) + other_length_slips(written)
  tries.filter_map(((digits, repair)) => some(Guess {
    book: try isbn.parse(digits),
    digits,
    repair,
  }))
}

fn same_length_slips(digits: Str) -> List<(Text, Repair)> {
  var tries = List<(Text, Repair)>()
  for at in 0..digits.size {
    (before, here, after) = (digits[..at], Char(digits[at]), digits[at + 1..])
    for symbol in symbols.chars { tries.push(("{before}{symbol}{after}", :change(at))) }
    if not after.is_empty() {
      tries.push(("{before}{after[..1]}{here}{after[1..]}", :swap(at)))
    }
  }

  tries
}

fn other_length_slips(digits: Str) -> List<(Text, Repair)> {
  var tries = List<(Text, Repair)>()
  for at in 0..=digits.size {
    (before, rest) = (digits[..at], digits[at..])
    for symbol in symbols.chars { tries.push(("{before}{symbol}{rest}", :insert(at))) }
    if not rest.is_empty() { tries.push(("{before}{rest[1..]}", :remove(at))) }
  }

  tries
}
