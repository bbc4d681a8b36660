import ./catalog { Catalog }
import ./entries
import ./isbn

fn compared(written: Str) -> (Text, Text) {
  entry = entries.read(written)[0]
  pairs = compare(entry.number, guesses.for_entry(entry, Catalog("9780141439587"))[0])
  (pairs.map(pair => "{pair.was}").join(""), pairs.map(pair => "{pair.now}").join(""))
}

test "each digit is lined up with what it becomes" {
  expect compared("141439580") == (" 141439580", "0141439580")
  expect compared("141439850") == (" 141439850", "0141439580")
  expect compared("978014139587") == ("9780141 39587", "9780141439587")
  expect compared("01414379580") == ("01414379580", "014143 9580")
  expect compared("9.78014E+12") == ("978014???????", "9780141439587")
  expect compared("1.4144E+08") == (" 14144????", "0141439580")
}

test "the damage is counted in digits" {
  expect damage(number.from_scientific("978014", 13))
    .starts_with("Rounding took the last 7 digits,")
  expect damage(number.from_digits("61120081")).starts_with("It has only 8 digits.")
  expect damage(number.from_digits("978014139587")).starts_with("It has 12 digits,")
}

test "any text at all can be read, guessed at and explained" (
  before: Text,
  digits: u64,
  after: Text,
) {
  text = "{before}{digits}{after}"
  catalog = Catalog("{before}\t9780141439587\n{text}")
  for entry in entries.read(text) {
    expect not damage(entry.number).is_empty()
    for guess in guesses.for_entry(entry, catalog) {
      shown = compare(entry.number, guess).map(pair => "{pair.now}").join("")
      expect isbn.parse(shown.replace(" ", "")) == guess.book
    }
  }
}
