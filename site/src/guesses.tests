import ./book_helpers { book_numbered }

const holdings = """
  Emma\t9780141439587
  Jane Eyre\t0141441143
  To Kill a Mockingbird\t9780061120084
  The Handmaid's Tale\t9780385490818
  """

fn guess(line: Str) -> List<(Text, Repair)> {
  for_entry(entries.read(line)[0], Catalog(holdings)).map(guess => (guess.digits, guess.repair))
}

test "each kind of slip is traced to a holding, whichever form that's listed in" {
  expect guess("9780141449587") == [("9780141439587", :change(8))]
  expect guess("0141439581") == [("0141439580", :change(9))]
  expect guess("0385490810") == [("038549081X", :change(9))]
  expect guess("7980141441146") == [("9780141441146", :swap(0))]
  expect guess("9780141441164") == [("9780141441146", :swap(11))]
  expect guess("978014143958") == [("9780141439587", :insert(12))]
  expect guess("01414399580") == [("0141439580", :remove(6))]
  expect guess("141439850") == [("0141439580", :swap(7))]
}

test "a slip that leads to no holding, or two slips, get no guess" {
  expect guess(each("9780451524936", "9780141449588")) == []
}

test "a swap that the check digit can't see is still found" {
  expect isbn.is_valid_thirteen("9780016120084")
  expect guess("9780016120084") == [("9780061120084", :swap(5))]
  expect guess("9780061120084") == []
}

test "lost zeros are offered whether or not the book is held" {
  expect guess("61120081") == [("0061120081", :restore_zeros)]
  expect guess("451524934") == [("0451524934", :restore_zeros)]
}

test "a rounded number is offered the holdings that fit, with its own title first" {
  emma: (Text, Repair) = ("9780141439587", :complete_rounded)
  jane: (Text, Repair) = ("9780141441146", :complete_rounded)
  expect guess("9.78014E+12") == [emma, jane]
  expect guess("Jane Eyre\t9.78014E+12") == [jane, emma]
  expect guess("6.112E+07") == [("0061120081", :complete_rounded)]
}

test "a rounded number that fits no holding gets no guess, though zeros would pass the check" {
  expect guess(each("9.78033E+12", "9780330000000")) == []
}

test "a title alone comes ahead of digits that belong to another title" {
  expect guess("Emma") == [("9780141439587", :match_title)]
  expect guess("Emma\t9.78039E+12")
    == [("9780141439587", :match_title), ("9780385490818", :complete_rounded)]
}

test "the right title is found among more fitting books than can be offered" {
  catalog = Catalog(List.filled_by(40, n => "Book{n}\t{book_numbered(14143901 + n)}").join("\n"))
  guesses = for_entry(entries.read("Book39\t9.78E+12")[0], catalog)
  expect guesses.size == 12 and guesses[0].book == book_numbered(14143940)
}

test "any one wrong digit in a held number is noticed and traced" (serial: u32, place: u8, by: u8) {
  book = book_numbered(Int(serial) % 1_000_000_000)
  at = 3 + Int(place) % 10
  wrong = (Int(book[at] - '0') + 1 + Int(by) % 9) % 10
  entry = entries.read("978-{book[3..at]}{wrong}{book[at + 1..]}")[0]
  looks_rounded = entry.written.ends_with("0000000")
  expect if looks_rounded { entry.number is :rounded(_) } else { entry.number is :bad_check(_) }
  if looks_rounded { return }

  // This is the one form that's held however many zeros it ends in.
  ten = isbn.ten_digit_form(book) else panic("it begins with 978")
  expect for_entry(entry, Catalog("{ten[..9]}-{ten[9..]}"))
    == [Guess { book, digits: book, repair: :change(at) }]
}

test "a slip that leaves seven zeros at the end can't be told from rounding" {
  expect entries.read("978-0000000000")[0].number == :rounded(Rounded { kept: "978", lost: 10 })
}

// This compares two finished numbers, where the code builds each slip, and shares nothing with it.
fn are_a_slip_apart(written: Str, held: Str) -> Bool {
  (short, long) = if written.size < held.size { (written, held) } else { (held, written) }
  for at in 0..long.size {
    if "{long[..at]}{long[at + 1..]}" == short { return true }
  }

  whole = written.pad_start(10, '0')
  if whole.size != held.size { return false }
  match List.filled_by(held.size, at => at).filter(at => whole[at] != held[at]) {
    [] | [_] => true
    [left, right] => right == left + 1 and whole[left] == held[right] and whole[right] == held[left]
    else => false
  }
}

test "among many near numbers, the guesses are just those that a plain comparison finds" {
  held = List.filled_by(60, n => book_numbered(14143900 + 7 * n))
  catalog = Catalog(held.map(book => isbn.printed(book)).join("\n"))
  form = each(Text(held[8]), isbn.ten_digit_form(held[8]) else panic("it begins with 978"))
  for at in 0..form.size - 1 {
    (before, here, next, after) =
      (form[..at], form[at..at + 1], form[at + 1..at + 2], form[at + 2..])
    for slip in ["{next}{here}", "{here}", "{here}{here}{next}", "{here}2", "62"] {
      written = "{before}{slip}{after}"
      entry = entries.read(written)[0]
      expected = held.filter(
        book => isbn.parse(written) != book
          and (are_a_slip_apart(written, book)
            or are_a_slip_apart(written, isbn.ten_digit_form(book) else ""))
      )
      offered = for_entry(entry, catalog).map(guess => guess.book)
      expect offered.filter(book => held.has(book)).sorted() == expected
    }
  }
}
