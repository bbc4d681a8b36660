const pride: Isbn = "9780141439518"

test "each kind of damage is told apart" {
  expect from_digits("0141439513") == :intact("0141439513", pride)
  expect from_digits("141439513") == :lost_zeros("141439513", pride)
  expect from_digits("61120081") == :lost_zeros("61120081", "9780061120084")
  expect from_digits("141439514") == :wrong_length("141439514")
  expect from_digits("0141439514") == :bad_check("0141439514")
  expect from_digits("9780141439519") == :bad_check("9780141439519")
  expect from_digits("4006381333931") == :wrong_prefix("4006381333931")
}

test "a number that was filled in with zeros isn't trusted, even if it passes its check" {
  expect isbn.is_valid_thirteen("9780330000000")
  expect from_digits("9780330000000") == :rounded(Rounded { kept: "978033", lost: 7 })
  expect from_scientific("978033", 13).digits() == "978033???????"
  expect from_scientific("9780330000000", 13).digits() == "978033???????"
  expect from_digits("9780330000000", has_hyphen_or_dash: true).digits() == "978033???????"
  expect from_digits("385476000") == :rounded(Rounded { kept: "385476", lost: 3 })
}

test "a number with one zero fewer than it takes is read as it's written" {
  (digits, has_hyphen_or_dash) = each(
    ("385475700", false),
    ("0385476000", false),
    ("9780141437000", false),
    ("385470000", true),
    ("0380000000", true),
    ("9780335000000", true),
  )
  expect from_digits(digits, has_hyphen_or_dash).digits() == digits
}

test "scientific notation that shows every digit has lost nothing" {
  expect from_scientific("9780141439518", 13).intact_book() == pride
}

test "the ten digits left of a thirteen-digit number aren't read as an old form" {
  expect isbn.is_valid_ten("9780451528")
  expect from_scientific("9780451528", 13).intact_book() is none
}

test "a rounded number may have been rounded up or down, in either form" {
  expect Rounded { kept: "978014", lost: 7 }.bounds() == (9_780_135_000_000, 9_780_145_000_000)
  expect Rounded { kept: "978014", lost: 7 }.could_be(pride)
  expect Rounded { kept: "978014144", lost: 4 }.could_be(pride)
  expect not Rounded { kept: "978014143", lost: 4 }.could_be(pride)
  expect Rounded { kept: "141", lost: 6 }.could_be(pride)
  expect not Rounded { kept: "804", lost: 6 }.could_be("9780804429573")
}
