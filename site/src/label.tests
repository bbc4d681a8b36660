import ./line_helpers { label_on }

test "titles agree despite case, accents, subtitles and where the author is" {
  (one, other) = each(
    ("The Handmaid’s Tale", "Handmaids tale, The"),
    ("Les Misérables", "LES MISERABLES\tHugo"),
    ("Sapiens: A Brief History", "Sapiens"),
    ("Emma by Jane Austen", "Emma\tAusten, Jane\tFIC AUS"),
  )
  expect label_on(one).agrees_with(label_on(other)) and label_on(other).agrees_with(label_on(one))
}

test "sharing an author, a word or nothing at all isn't agreeing" {
  (one, other) = each(
    ("Emma\tJane Austen", "Persuasion\tJane Austen"),
    ("Dune", "Dune Messiah"),
    ("#", "#"),
    ("Emma", "#"),
  )
  expect not label_on(one).agrees_with(label_on(other))
  expect not label_on(other).agrees_with(label_on(one))
}

test "the other list needn't have what follows a colon, a parenthesis, or a spaced slash or dash" {
  title = "Night{each(": ", " (", " / ", " - ", " – ", " — ")}Elie Wiesel"
  expect of_row(title, []).title == title and of_row(title, []).agrees_with(label_on("Night"))
  expect not of_row(each("Night-Watch", "Night/Day", "Night; Dawn"), [])
    .agrees_with(label_on("Night"))
}

test "a row's notes may complete a title, but aren't one" {
  expect of_row("Emma", ["Jane Austen"]).agrees_with(label_on("Emma by Jane Austen"))
  expect not of_row("", ["Emma"]).agrees_with(label_on("Emma"))
  expect of_row("", ["Austen", "FIC"]).in_full() == "Austen · FIC"
}
