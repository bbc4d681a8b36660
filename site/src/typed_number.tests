test "a typed number keeps its last zeros only if it has hyphens of its own" {
  hyphenated = each("978-0-33-000000-0", "ISBN-13: 978\u{2011}0330000000", "978-0 33 000000 0")
  expect read(hyphenated).intact_book() == "9780330000000"
  expect read("978—0330000000").intact_book() == "9780330000000"
  expect read("978-0-14-000000-0") == :bad_check("9780140000000")
  for typed in ["ISBN-13: 9780330000000", "978 0 33 000000 0", "ISBN-13 9.78033E+12", "385476000"] {
    expect read(typed) is :rounded(_)
  }
}
