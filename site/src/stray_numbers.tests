import test_tabs
import ./page_helpers { copy_of, csv_of, open_with }

test "a long number goes, whatever its digits are grouped by, and the words around it stay" {
  number = each(
    "978.0.14.143958.8",
    "0 14 14395 0",
    "978/0/14/143958/8",
    "978_0_14_143958_8",
    "978 - 0 - 14 - 143958 - 8",
    "0\u{a0}14\u{2011}14395\u{ad}0",
    "97801414395879780141439588",
  )
  expect remove(number) == "[number left out]"
  expect remove("雪国, {number} (and {number}).")
    == "雪国, [number left out] (and [number left out])."
}

test "an X counts as a digit, unless it begins a word" {
  expect remove("0 385 4908 X") == "[number left out] X"
  expect remove("2027-12-20 Xmas party") == "2027-12-20 Xmas party"
}

test "the numbers in titles, dates and shelf marks stay" {
  text = each(
    "",
    "1984",
    "20,000 Leagues Under the Sea",
    "11/22/63 (2011)",
    "1914-1918: 100 Photographs",
    "2027-01-08",
    "823.912 WOO 1992",
    "823.912, 1995",
    "1815 · 480 · 12.99",
    "1941 и 1945 и 1953",
  )
  expect remove(text) == text
}

test "a long shelf mark stays, with its year and whatever words are around it" {
  mark = each("305.800973", "940.531809212", "823.912 1995", "940.5318092\u{a0}2006")
  place =
    each("#", "J#", "REF # WIE 2006", "(#).", "1815 · # · 480", "# X", "# E45", "#.E45", "#Xen")
  expect remove(place.replace("#", mark)) == place.replace("#", mark)
}

test "a phone number goes, and so does a shelf mark that runs on into other digits" {
  number = each(
    "555-123-4567",
    "555.123.4567",
    "555.123 4567 8",
    "940.5318092123",
    "1940.5318092",
    "940,5318092",
    "2 940.5318092",
    "940.5318092 2",
    "940.5318092-2",
    "823.912 19955",
    "823.9124 199",
    "823.912-1995",
    "823.912,1995",
    "823.912 1995 2",
    "823.912 823.914",
  )
  expect remove("{number} WIE") == "[number left out] WIE"

  ending = each("E+99", "e5", "X", "-X")
  expect remove("305.800973{ending}") == "[number left out]{ending}"
}

test "nine digits go and eight stay, in any script" (digits: List<u8>) {
  zero = each('0', '０', '٠', '۰', '०', '๐')
  number = Text.from_chars(
    List.filled_by(9, at => Char.of(Int(zero) + (digits.get(at) else 0) % 10) else panic("a digit"))
  )
  expect remove("Emma {number}.") == "Emma [number left out]."

  shorter = Text.from_chars(number.char_list()[1..])
  expect remove("Emma {shorter}.") == "Emma {shorter}."
}

test "a damaged ISBN that's grouped by commas and spaces can't be told from a list, and stays" {
  expect remove("978, 014, 14395, 8") == "978, 014, 14395, 8"
}

// Each phrase is paired with what an export should make of it.
const phrases: List<(Text, Text)> = [
  ("Fahrenheit 451", "Fahrenheit 451"),
  ("1953", "1953"),
  ("249 pp", "249 pp"),
  ("2027-01-08", "2027-01-08"),
  ("20,000", "20,000"),
  ("823.912 1995", "823.912 1995"),
  ("940.5318092 WIE", "940.5318092 WIE"),
  ("X", "X"),
  ("", ""),
  ("978,014,14395,8", "[number left out]"),
  ("0 14 14395 0", "[number left out]"),
  ("978 ,014 ,14395", "[number left out]"),
]

test "between commas with spaces, each phrase stays or goes as it would alone" (picks: List<u8>) {
  comma = each(", ", ",  ", " , ", ",\u{a0}")
  picked = picks.map(pick => phrases[Int(pick) % phrases.size])
  expect remove(picked.map(pair => pair.0).join(comma)) == picked.map(pair => pair.1).join(comma)
}

test "a long number that isn't just a shelf mark is still left out of the copied list"
    with test_tabs {
  tab = open_with("Emma\t9780141439587\t978.0.14.143958.8\t0 14 14395 0\t978.014 143958 8", "")
  expect copy_of(tab, "request")
    == "978-0141439587 — Emma — [number left out] · [number left out] · [number left out]"
}

test "a number that's grouped by bare commas, or by spaces alone, is still left out"
    with test_tabs {
  tab = open_with("Emma\t9780141439587\t978,014,14395,8\t0 14 14395 0", "")
  expect copy_of(tab, "request") == "978-0141439587 — Emma — [number left out] · [number left out]"
}

test "a title that was typed with commas and spaces is exported whole, from either list"
    with test_tabs {
  tab = open_with(
    "Fahrenheit 451, 1953, 249 pp, 9781451673319\n9780451524935",
    "1984, 823.912 ORW,9780451524935",
  )
  expect copy_of(tab, "request") == "978-1451673319 — Fahrenheit 451, 1953, 249 pp"
  expect csv_of(tab, "request") == [`978-1451673319,"Fahrenheit 451, 1953, 249 pp",,`]

  expect copy_of(tab, "borrow") == "978-0451524935 — 1984, 823.912 ORW"
  expect csv_of(tab, "borrow") == [`978-0451524935,"1984, 823.912 ORW",,`]
}
