// What makes a guess a fair one. guesses.stet is proved against this.
import ./catalog { Catalog }
import ./entries { Entry }
import ./guesses { Guess, Repair }
import ./isbn { Isbn }
import ./label { Label }
import ./number { Number, Rounded, padded }

// Whether the reason that a card gives for a guess is true.
pub spec fn is_founded(guess: Guess, entry: Entry, catalog: Catalog) -> Bool {
  is_founded_on_digits(guess, entry.number)
    or (guess.repair is :match_title and has_title(guess.book, entry.label, catalog))
}

pub spec fn has_title(book: Isbn, label: Label, catalog: Catalog) -> Bool {
  any row in catalog.rows {
    row.number.intact_book() == book and row.label.agrees_with(label)
  }
}

pub spec fn is_founded_on_digits(guess: Guess, number: Number) -> Bool {
  match number {
    :missing => false
    :rounded(rounded) => completes(guess, rounded)
    :lost_zeros(digits, book) if guess.repair is :restore_zeros =>
      guess.book == book and guess.digits.bytes == padded(digits)
    else => mends_a_slip(guess, number.shown())
  }
}

// The digits that the card shows in place of the lost ones are the book's own.
pub spec fn completes(guess: Guess, rounded: Rounded) -> Bool {
  guess.repair is :complete_rounded
    and rounded.fits(guess.book)
    and isbn.parse(guess.digits) == guess.book
}

pub spec fn mends_a_slip(guess: Guess, written: [u8]) -> Bool {
  opaque
  isbn.parse(guess.digits) == guess.book and is_one_slip(written, guess.digits, guess.repair)
}

// A digit is changed or swapped once any leading zeros are back.
pub spec fn is_one_slip(written: [u8], repaired: [u8], repair: Repair) -> Bool {
  opaque
  whole = padded(written)
  match repair {
    :change(at) => at < whole.size
      and at < repaired.size
      and repaired == whole[..at] + [repaired[at]] + whole[at + 1..]
    :swap(at) =>
      at + 1 < whole.size and repaired == whole[..at] + [whole[at + 1], whole[at]] + whole[at + 2..]
    :insert(at) => at <= written.size
      and at < repaired.size
      and repaired == written[..at] + [repaired[at]] + written[at..]
    :remove(at) => at < written.size and repaired == written[..at] + written[at + 1..]
    else => false
  }
}

// A guess helps if it leads to some other book that's held, or is the entry's own with its zeros.
pub spec fn is_of_use(book: Isbn, number: Number, catalog: Catalog) -> Bool {
  (catalog.holds(book) and number.intact_book() != book)
    or (number is :lost_zeros(_, own) and own == book)
}
