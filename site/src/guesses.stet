// Suggests which book an entry may mean. Nothing here puts a book on a list.
import ./catalog { Catalog }
import ./entries { Entry }
import ./grounds { is_founded, is_founded_on_digits, is_one_slip }
import ./isbn { Isbn }
import ./label { Label }
import ./number { Number, Rounded, with_zeros }

// 9.78E+12 fits nearly every book, and nobody would read through more guesses than this.
const max_guesses = 12

const symbols = "0123456789X"

// A position counts from 0, in the longer of the damaged number and the repaired one.
pub type Repair =
  | restore_zeros
  | change(at: Size)
  | swap(at: Size)
  | insert(at: Size)
  | remove(at: Size)
  | complete_rounded
  | match_title

// `digits` is the repaired number, in the same form as the damaged one.
pub data Guess { key book: Isbn, digits: Text, repair: Repair }

// Returns the likeliest guess first.
pub fn for_entry(entry: Entry, catalog: Catalog) -> List<Guess> {
  claim every guess in result {
    catalog.holds(guess.book) or (entry.number is :lost_zeros(_, book) and guess.book == book)
  }

  // Digits that were rounded away only ever come from a number in the holdings.
  claim if entry.number is :rounded(_) {
    every guess in result { catalog.holds(guess.book) }
  }

  claim every guess in result { is_founded(guess, entry, catalog) }

  titled = books_titled(entry.label, catalog)
  var proposed = from_digits(entry.number, titled, catalog)
    + titled.map(book => Guess { book, digits: book, repair: :match_title })
  proposed.sort_by(guess => rank(guess.repair, titled.has(guess.book)))
  shortlist(proposed.filter(guess => is_worth_offering(guess, entry.number, catalog)))
}

fn books_titled(label: Label, catalog: Catalog) -> List<Isbn> {
  claim every book: Isbn { result.has(book) == grounds.has_title(book, label, catalog) }

  catalog.rows_titled(label).filter_map(row => row.number.intact_book())
}

// Keeps the first guess for each book, for as long as there's room.
fn shortlist(proposed: [Guess]) -> List<Guess> {
  claim every guess in result { proposed.has(guess) }

  var guesses = List<Guess>()
  for guess in proposed {
    is_new = not guesses.any(other => other.book == guess.book)
    if is_new and guesses.size < max_guesses { guesses.push(guess) }
  }

  guesses
}

fn is_worth_offering(guess: Guess, number: Number, catalog: Catalog) -> Bool {
  match number {
    :intact(_, book) if book == guess.book => false
    :lost_zeros(_, book) if book == guess.book => true
    else => catalog.holds(guess.book)
  }
}

table rank(repair: Repair, title_agrees: Bool) -> Int {
  :match_title   | _    => 2
  _              | true => 0
  :restore_zeros | _    => 1
  _              | _    => 3
}

// `titled` has the held books whose title is the entry's.
fn from_digits(number: Number, titled: [Isbn], catalog: Catalog) -> List<Guess> {
  claim every guess in result { is_founded_on_digits(guess, number) }

  match number {
    :missing => []
    :rounded(rounded) => {
      fitting =
        titled.filter(book => rounded.could_be(book)) + catalog.books_fitting(rounded, max_guesses)
      fitting.map(book => completion(rounded, book))
    }
    :lost_zeros(digits, book) =>
      [Guess { book, digits: with_zeros(digits), repair: :restore_zeros }] + slips(digits)
    // Even an intact number may have slipped, since the check misses a swap of digits that are 5
    // apart.
    else => slips(number.digits())
  }
}

fn completion(rounded: Rounded, book: Isbn) -> Guess {
  is_old_form = rounded.kept.size + rounded.lost <= 10
  digits = if is_old_form and isbn.ten_digit_form(book) is some(ten) { ten } else { book }
  Guess { book, digits, repair: :complete_rounded }
}

// Returns the valid numbers that are one slip away, once any leading zeros are back.
fn slips(written: Str) -> List<Guess> {
  claim every guess in result { grounds.mends_a_slip(guess, written) }

  tries = same_length_slips(written) + other_length_slips(written)
  tries.filter_map(((digits, repair)) => some(Guess {
    book: try isbn.parse(digits),
    digits,
    repair,
  }))
}

fn same_length_slips(written: Str) -> List<(Text, Repair)> {
  claim are_slips_of(result, written)

  digits = with_zeros(written)
  var tries = List<(Text, Repair)>()
  for at in 0..digits.size {
    invariant are_slips_of(tries, written)

    (before, here, after) = (digits[..at], digits[at..at + 1], digits[at + 1..])
    tries.append(with_each_symbol(before, after, :change(at)))
    if not after.is_empty() {
      tries.push(("{before}{after[..1]}{here}{after[1..]}", :swap(at)))
    }
  }

  tries
}

fn other_length_slips(digits: Str) -> List<(Text, Repair)> {
  claim are_slips_of(result, digits)

  var tries = List<(Text, Repair)>()
  for at in 0..=digits.size {
    invariant are_slips_of(tries, digits)

    (before, rest) = (digits[..at], digits[at..])
    tries.append(with_each_symbol(before, rest, :insert(at)))
    if not rest.is_empty() { tries.push(("{before}{rest[1..]}", :remove(at))) }
  }

  tries
}

fn with_each_symbol(before: Str, after: Str, repair: Repair) -> List<(Text, Repair)> {
  claim every tried in result {
    tried.1 == repair
      and any symbol in symbols.bytes { tried.0.bytes == before.bytes + [symbol] + after.bytes }
  }

  symbols.bytes.map(symbol => ("{before}{Char(symbol)}{after}", repair))
}

spec fn are_slips_of(tries: [(Text, Repair)], written: [u8]) -> Bool {
  every tried in tries { is_one_slip(written, tried.0, tried.1) }
}
