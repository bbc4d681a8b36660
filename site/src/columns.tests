fn roles_of(text: Str, chosen: Columns = []) -> Text? {
  heading_of(text, chosen)?.columns.map(column => column.role.caption).join(" ")
}

test "each known name is known, whatever its case, spaces and punctuation" {
  divider = each("\t", ",", ";")
  for (name, role) in [
    ("Title", "Title"),
    ("book", "Title"),
    (`"BOOK  TITLE:"`, "Title"),
    ("ISBN #", "ISBN"),
    ("isbn_10", "ISBN"),
    (" ISBN-13", "ISBN"),
    ("Author", "Note"),
    ("Note(s)", "Note"),
    ("Shelf", "Note"),
    ("call_number", "Note"),
    ("Call No.", "Note"),
    ("Dewey", "Note"),
    ("Location", "Note"),
    ("Branch", "Note"),
    ("Book Id", "Ignore"),
    ("Name", "Ignore"),
    ("", "Ignore"),
  ] {
    expect roles_of([name, "ISBN", "Author"].join(divider)) == "{role} ISBN Note"
  }
}

test "a heading has no number, and two known names, one of them for a title or an ISBN" {
  line = each("", "Emma,ISBN ?", "Title", "Author,Shelf", "Title,ISBN,0141439580", "Title | ISBN")
  expect heading_of(line) is none
  expect heading_of("{line}\nTitle;Author\nTitle,ISBN")?.line == 2
}

test "the heading's own line says what divides the cells" {
  expect roles_of("Title\tAuthor, first\tISBN; new") is none
  expect roles_of("Title\tAuthor, first\tISBN") == "Title Ignore ISBN"
  expect roles_of(`Title,"Author, first",Host; or guest,ISBN`) == "Title Ignore Ignore ISBN"
}

test "the leftmost title is the title, until another is chosen" {
  text = "Book,Title,ISBN,Original"
  expect roles_of(text) == "Title Note ISBN Ignore"
  columns = heading_of(text)?.columns else panic("it's a heading")
  expect roles_of(text, choose(columns, 3, :title)) == "Note Note ISBN Title"
  expect roles_of(text, choose(columns, 0, :ignore)) == "Ignore Note ISBN Ignore"
}

test "choices count only for a heading with the same names" {
  columns = heading_of("Title;Author;Standard No.")?.columns else panic("it's a heading")
  chosen = choose(columns, 2, :isbn)
  expect roles_of("Book club\nTitle;Author;Standard No.\nEmma;;", chosen) == "Title Note ISBN"
  expect roles_of("Title;Author;Number", chosen) == "Title Note Ignore"
  expect roles_of("Title;Author;Standard No.;", chosen) == "Title Note Ignore Ignore"
}

test "a line that names columns is known by a whole cell" {
  expect names_columns(
    each("Book\tAuthor\tISBN-13", "title,author", "ISBN", "Month,Host,Title,ISBN")
  )
  expect not names_columns(each("Emma (no ISBN)", "Title - Emma", "Book"))
}
