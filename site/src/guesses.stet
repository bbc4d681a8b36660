// Suggests which book an entry may mean. Nothing here puts a book on a list.
import ./catalog { Catalog }
import ./entries { Entry }
import ./grounds { is_founded, is_founded_on_digits }
import ./isbn { Isbn }
import ./isbn_standard
import ./label { Label }
import ./number { Number, Rounded, with_zeros }
import ./slips

// 9.78E+12 fits nearly every book, and nobody would read through more guesses than this.
const max_guesses = 12

// A position counts from 0, in the longer of the damaged number and the repaired one.
pub type Repair =
  | restore_zeros
  | change(at: Size)
  | swap(at: Size)
  | insert(at: Size)
  | remove(at: Size)
  | complete_rounded
  | match_title

// `digits` is the repaired number, in the same form as the damaged one.
pub data Guess { key book: Isbn, digits: Text, repair: Repair }

// Returns the likeliest guess first.
pub fn for_entry(entry: Entry, catalog: Catalog) -> List<Guess> {
  claim every guess in result {
    catalog.holds(guess.book) or (entry.number is :lost_zeros(_, book) and guess.book == book)
  }

  // Digits that were rounded away only ever come from a number in the holdings.
  claim if entry.number is :rounded(_) {
    every guess in result { catalog.holds(guess.book) }
  }

  claim every guess in result { is_founded(guess, entry, catalog) }
  claim has_no_book_twice(result) and result.size <= 12

  // A fair guess is only left out for want of room.
  spec is_crowded =
    result.size == 12 or (entry.number is :rounded(rounded) and fits_a_dozen(rounded, catalog))
  claim every fair: Guess {
    if is_founded(fair, entry, catalog) and grounds.is_of_use(fair.book, entry.number, catalog) {
      offers(result, fair.book) or (is_crowded and not result.is_empty())
    }
  }

  titled = books_titled(entry.label, catalog)
  var proposed = from_digits(entry.number, titled, catalog)
    + titled.map(book => Guess { book, digits: book, repair: :match_title })
  proposed.sort_by(guess => rank(guess.repair, titled.has(guess.book)))
  worthwhile = proposed.filter(guess => is_worth_offering(guess, entry.number, catalog))
  prove every book in titled { offers(proposed, book) }
  prove every fair: Guess {
    if is_founded(fair, entry, catalog) and grounds.is_of_use(fair.book, entry.number, catalog) {
      offers(worthwhile, fair.book)
        or (entry.number is :rounded(rounded)
          and fits_a_dozen(rounded, catalog)
          and not worthwhile.is_empty())
    }
  }

  shortlist(worthwhile)
}

spec fn offers(guesses: [Guess], book: Isbn) -> Bool {
  any guess in guesses { guess.book == book }
}

spec fn has_no_book_twice(guesses: [Guess]) -> Bool {
  every later in 0..guesses.size {
    every earlier in 0..later { guesses[earlier].book != guesses[later].book }
  }
}

spec fn fits_a_dozen(rounded: Rounded, catalog: Catalog) -> Bool {
  opaque
  if catalog.books_fitting(rounded, 12) returns books { books.size == 12 }
}

fn books_titled(label: Label, catalog: Catalog) -> List<Isbn> {
  claim every book: Isbn { result.has(book) == grounds.has_title(book, label, catalog) }

  catalog.rows_titled(label).filter_map(row => row.number.intact_book())
}

// Keeps the first guess for each book, for as long as there's room.
fn shortlist(proposed: [Guess]) -> List<Guess> {
  claim every guess in result { proposed.has(guess) }
  claim has_no_book_twice(result) and result.size <= 12
  claim result.size == 12 or every guess in proposed { offers(result, guess.book) }

  var guesses = List<Guess>()
  for guess in proposed {
    is_new = not guesses.any(other => other.book == guess.book)
    if is_new and guesses.size < max_guesses { guesses.push(guess) }
  }

  guesses
}

fn is_worth_offering(guess: Guess, number: Number, catalog: Catalog) -> Bool {
  match number {
    :intact(_, book) if book == guess.book => false
    :lost_zeros(_, book) if book == guess.book => true
    else => catalog.holds(guess.book)
  }
}

table rank(repair: Repair, title_agrees: Bool) -> Int {
  :match_title   | _    => 2
  _              | true => 0
  :restore_zeros | _    => 1
  _              | _    => 3
}

// `titled` has the held books whose title is the entry's.
fn from_digits(number: Number, titled: [Isbn], catalog: Catalog) -> List<Guess> {
  claim every guess in result { is_founded_on_digits(guess, number) }
  claim every fair: Guess {
    if is_founded_on_digits(fair, number) and grounds.is_of_use(fair.book, number, catalog) {
      offers(result, fair.book)
        or (number is :rounded(rounded)
          and fits_a_dozen(rounded, catalog)
          and any guess in result { catalog.holds(guess.book) })
    }
  }

  match number {
    :missing => []
    :rounded(rounded) => completions(rounded, titled, catalog)
    :lost_zeros(digits, book) =>
      [Guess { book, digits: with_zeros(digits), repair: :restore_zeros }] + slips.mend(digits)
    // Even an intact number may have slipped, since the check misses a swap of digits that are 5
    // apart.
    else => slips.mend(number.digits())
  }
}

fn completions(rounded: Rounded, titled: [Isbn], catalog: Catalog) -> List<Guess> {
  claim every guess in result { grounds.completes(guess, rounded) }
  claim every book: Isbn {
    if catalog.holds(book) and rounded.fits(book) {
      offers(result, book)
        or (fits_a_dozen(rounded, catalog) and any guess in result { catalog.holds(guess.book) })
    }
  }

  fitting = catalog.books_fitting(rounded, max_guesses)
  var guesses = titled.filter(book => rounded.could_be(book)).map(book => completion(rounded, book))
  guesses.append(fitting.map(book => completion(rounded, book)))
  prove every book in fitting { offers(guesses, book) }
  prove if fitting.size == 12 {
    fits_a_dozen(rounded, catalog) and catalog.holds(fitting[0]) and offers(guesses, fitting[0])
  }

  guesses
}

fn completion(rounded: Rounded, book: Isbn) -> Guess {
  claim result.book == book and result.repair is :complete_rounded
  claim isbn.parse(result.digits) == book

  proof isbn_standard.the_old_form_reads_back(book)
  is_old_form = rounded.kept.size + rounded.lost <= 10
  digits = if is_old_form and isbn.ten_digit_form(book) is some(ten) { ten } else { book }
  Guess { book, digits, repair: :complete_rounded }
}
