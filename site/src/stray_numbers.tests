test "a long number goes, whatever its digits are grouped by, and the words around it stay" {
  number = each(
    "978.0.14.143958.8",
    "0 14 14395 0",
    "978/0/14/143958/8",
    "978_0_14_143958_8",
    "978 - 0 - 14 - 143958 - 8",
    "0\u{a0}14\u{2011}14395\u{ad}0",
    "97801414395879780141439588",
  )
  expect remove(number) == "[number left out]"
  expect remove("雪国, {number} (and {number}).")
    == "雪国, [number left out] (and [number left out])."
}

test "an X counts as a digit, unless it begins a word" {
  expect remove("0 385 4908 X") == "[number left out] X"
  expect remove("2027-12-20 Xmas party") == "2027-12-20 Xmas party"
}

test "the numbers in titles, dates and shelf marks stay" {
  text = each(
    "",
    "1984",
    "20,000 Leagues Under the Sea",
    "11/22/63 (2011)",
    "1914-1918: 100 Photographs",
    "2027-01-08",
    "823.912 WOO 1992",
    "1815 · 480 · 12.99",
    "1941 и 1945 и 1953",
  )
  expect remove(text) == text
}
