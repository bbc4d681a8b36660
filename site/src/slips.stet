// Tries undoing each slip that a typist may have made.
import ./grounds { is_one_slip }
import ./guesses { Guess, Repair }
import ./isbn
import ./number { with_zeros }

const symbols = "0123456789X"

// Returns the valid numbers that are one slip away, once any leading zeros are back.
pub fn mend(written: Str) -> List<Guess> {
  claim every guess in result { grounds.mends_a_slip(guess, written) }
  claim every fair: Guess {
    if grounds.mends_a_slip(fair, written) { result.has(fair) }
  }

  tries = same_length_slips(written) + other_length_slips(written)
  prove every fair: Guess {
    if grounds.mends_a_slip(fair, written) { tries.has((fair.digits, fair.repair)) }
  } by {
    prove can_make(written, fair.digits, fair.repair)
  }

  valid_ones(tries)
}

// Whether a number would be a valid ISBN-13, but for one slip in its 978 or 979.
pub fn has_slipped_prefix(written: Str) -> Bool {
  if not (12 <= written.size <= 14) { return false }
  for at in 0..3 {
    tries = changes_and_swap(written, at) + insertions_and_removal(written, at)
    if tries.any(tried => isbn.is_valid_thirteen(tried.0)) { return true }
  }

  false
}

fn valid_ones(tries: [(Text, Repair)]) -> List<Guess> {
  claim every guess: Guess {
    result.has(guess)
      == (tries.has((guess.digits, guess.repair)) and isbn.parse(guess.digits) == guess.book)
  }

  var valid = List<Guess>()
  for at, (digits, repair) in tries {
    invariant every guess: Guess {
      valid.has(guess)
        == (tries[..at].has((guess.digits, guess.repair))
          and isbn.parse(guess.digits) == guess.book)
    }

    if isbn.parse(digits) is some(book) { valid.push(Guess { book, digits, repair }) }
  }

  valid
}

fn same_length_slips(written: Str) -> List<(Text, Repair)> {
  claim are_slips_of(result, written)
  claim every repair: Repair {
    if repair is :change(_) | :swap(_) { has_all(result, written, repair) }
  }

  var tries = List<(Text, Repair)>()
  for at in 0..with_zeros(written).size {
    invariant every repair: Repair {
      if repair is :change(done) | :swap(done) and done < at { has_all(tries, written, repair) }
    }

    tries.append(changes_and_swap(written, at))
  }

  tries
}

fn changes_and_swap(written: Str, at: Size) -> List<(Text, Repair)> {
  claim are_slips_of(result, written)
  claim has_all(result, written, :change(at))
  claim has_all(result, written, :swap(at))

  digits = with_zeros(written)
  (before, here, after) = (digits[..at], digits[at..at + 1], digits[at + 1..])
  var tries = with_each_symbol(before, after, :change(at))
  if not after.is_empty() {
    tries.push(("{before}{after[..1]}{here}{after[1..]}", :swap(at)))
  }

  tries
}

fn other_length_slips(digits: Str) -> List<(Text, Repair)> {
  claim are_slips_of(result, digits)
  claim every repair: Repair {
    if repair is :insert(_) | :remove(_) { has_all(result, digits, repair) }
  }

  var tries = List<(Text, Repair)>()
  for at in 0..digits.size + 1 {
    invariant every repair: Repair {
      if repair is :insert(done) | :remove(done) and done < at { has_all(tries, digits, repair) }
    }

    tries.append(insertions_and_removal(digits, at))
  }

  tries
}

fn insertions_and_removal(digits: Str, at: Size) -> List<(Text, Repair)> {
  claim are_slips_of(result, digits)
  claim has_all(result, digits, :insert(at))
  claim has_all(result, digits, :remove(at))

  (before, rest) = (digits[..at], digits[at..])
  var tries = with_each_symbol(before, rest, :insert(at))
  if not rest.is_empty() { tries.push(("{before}{rest[1..]}", :remove(at))) }
  tries
}

fn with_each_symbol(before: Str, after: Str, repair: Repair) -> List<(Text, Repair)> {
  claim every tried in result {
    tried.1 == repair
      and any symbol in symbols.bytes { tried.0.bytes == before.bytes + [symbol] + after.bytes }
  }

  claim every repaired: Text {
    if repaired.get(before.size) is some(symbol)
        and is_symbol(symbol)
        and repaired.bytes == before.bytes + [symbol] + after.bytes {
      result.has((repaired, repair))
    }
  }

  prove every byte: u8 {
    if is_symbol(byte) { symbols.bytes.has(byte) }
  }

  symbols.bytes.map(symbol => ("{before}{Char(symbol)}{after}", repair))
}

spec fn are_slips_of(tries: [(Text, Repair)], written: [u8]) -> Bool {
  every tried in tries { is_one_slip(written, tried.0, tried.1) }
}

// Whether `tries` has every number that this repair can make.
spec fn has_all(tries: [(Text, Repair)], written: [u8], repair: Repair) -> Bool {
  every repaired: Text {
    if can_make(written, repaired, repair) { tries.has((repaired, repair)) }
  }
}

spec fn can_make(written: [u8], repaired: [u8], repair: Repair) -> Bool {
  opaque

  claim if result {
    match repair {
      :change(at) | :swap(at) => at < max(written.size, 10)
      :insert(at) | :remove(at) => at <= written.size
      else => false
    }
  }

  is_one_slip(written, repaired, repair) and repaired.all(is_symbol)
}

spec fn is_symbol(byte: u8) -> Bool { byte is '0'..='9' | 'X' }
