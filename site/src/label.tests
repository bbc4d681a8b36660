// A # stands for where a number was.
fn label_of(line: Str) -> Label { read(line.split_text("#")) }

test "the title is the first cell that isn't a number, however the cells are divided" {
  label = label_of(
    each(
      "Emma\tJane Austen\t#",
      "#\tEmma\t\tJane Austen",
      "7\tEmma\t#\tJane Austen",
      "Emma,Jane Austen,#",
      `"Emma","Jane Austen",="#"`,
      "Emma;Jane Austen;#",
      "12. Emma — Jane Austen (ISBN: #)",
      "• Emma / Jane Austen, ISBN-13 #",
      "| Emma | Jane Austen | # |",
    )
  )
  expect (label.title, label.details) == ("Emma", "Jane Austen")
}

test "a title keeps its own commas and numbers" {
  title =
    each("Girl, Woman, Other", "20,000 Leagues Under the Sea", "1984", "3 Men in a Boat", "雪国")
  expect label_of("{title},#").title == title
}

test "a quoted cell keeps its commas, however it's parted from the rest" {
  line = each(
    `"Eats,Shoots" #`,
    `# "Eats,Shoots"`,
    `7,"Eats,Shoots" ,#`,
    `"Eats,Shoots" - Truss - #`,
    `| "Eats,Shoots" | # |`,
    `"#,","Eats,Shoots"`,
  )
  expect label_of(line).title == "Eats,Shoots"
}

test "quotes that aren't around a cell of words keep no comma" {
  line = each(
    `"Emma,Austen,#"`,
    `"#,Emma,Austen"`,
    `"Emma,Austen,#`,
    `="#",Emma,Austen,="#"`,
    `"#,",Emma,Austen,",#"`,
    `"Emma," Austen,#`,
  )
  expect label_of(line).in_full() == "Emma · Austen"
}

test "a shelf mark that begins with 000 is a cell, and not the thousands of a title" {
  label = label_of("Catch-22,000.5 HEL,#")
  expect (label.title, label.details) == ("Catch-22", "000.5 HEL")

  title = each("The $1,000.00 Bill", "The $1,000,000.00 Bill", "No.20,000")
  expect label_of("{title},#").title == title
}

test "a cell that begins with 000 isn't the thousands of the shelf mark before it" {
  mark = each("940.5318092", "REF 823.912 1995", "940.5 WIE 2006", "305.8")
  cell = each("000123", "000")
  expect label_of("Night,{mark},{cell},#").details == "{mark} · {cell}"
}

expect label_of(each("#", "1. #", "ISBN #, #")).title == ""

test "titles agree despite case, accents, subtitles and where the author is" {
  (one, other) = each(
    ("The Handmaid’s Tale", "Handmaids tale, The"),
    ("Les Misérables", "LES MISERABLES\tHugo"),
    ("Sapiens: A Brief History", "Sapiens"),
    ("Emma by Jane Austen", "Emma\tAusten, Jane\tFIC AUS"),
  )
  expect label_of(one).agrees_with(label_of(other)) and label_of(other).agrees_with(label_of(one))
}

test "sharing an author, a word or nothing at all isn't agreeing" {
  (one, other) = each(
    ("Emma\tJane Austen", "Persuasion\tJane Austen"),
    ("Dune", "Dune Messiah"),
    ("#", "#"),
    ("Emma", "#"),
  )
  expect not label_of(one).agrees_with(label_of(other))
  expect not label_of(other).agrees_with(label_of(one))
}

test "a heading is known by a whole cell" {
  expect is_heading(each("Book\tAuthor\tISBN-13", "title,author", "ISBN", "Month,Host,Title,ISBN"))
  expect not is_heading(each("Emma (no ISBN)", "Title - Emma", "Book"))
}

test "the other list needn't have what follows a colon, a parenthesis, or a spaced slash or dash" {
  title = "Night{each(": ", " (", " / ", " - ", " – ", " — ")}Elie Wiesel"
  expect of_row(title, []).title == title and of_row(title, []).agrees_with(label_of("Night"))
  expect not of_row(each("Night-Watch", "Night/Day", "Night; Dawn"), [])
    .agrees_with(label_of("Night"))
}

test "a row's notes may complete a title, but aren't one" {
  expect of_row("Emma", ["Jane Austen"]).agrees_with(label_of("Emma by Jane Austen"))
  expect not of_row("", ["Emma"]).agrees_with(label_of("Emma"))
  expect of_row("", ["Austen", "FIC"]).in_full() == "Austen · FIC"
}
