// Knows the names of columns. It finds a list's heading, and says what each column is read as.
import json { Json }
import ./cells { Divider }
import ./free_line
import ./scan
import ./wording

pub table Role | caption: Str {
  title        | "Title"
  isbn         | "ISBN"
  note         | "Note"
  ignore       | "Ignore"
}

pub Role is Json

pub data Column { name: Text, role: Role }
pub Column is Json

pub type Columns = List<Column> where has_one_title_at_most(it), "only one column can be the title"

// `line` counts from 1.
pub data Heading { line: Size, divider: Divider, columns: Columns }

data Meaning { role: Role, is_plain: Bool }

// `heading_of` goes by a name's role, and `names_columns` by whether it's plainly a column's name.
// They differ on purpose. "Dewey" may be a book, and "Name" doesn't say what its column holds.
table meaning_of(name: Str) -> Meaning {
  "title" or "book" or "booktitle"  => Meaning { role: :title, is_plain: true }
  "isbn" or "isbn10" or "isbn13"    => Meaning { role: :isbn, is_plain: true }
  "author" or "notes" or "shelf"    => Meaning { role: :note, is_plain: true }
  "callnumber" or "callno"          => Meaning { role: :note, is_plain: false }
  "dewey" or "location" or "branch" => Meaning { role: :note, is_plain: false }
  "name"                            => Meaning { role: :ignore, is_plain: true }
  else                              => Meaning { role: :ignore, is_plain: false }
}

// Returns a column's name without its case, spaces or punctuation.
pub fn name_in(cell: Str) -> Text { wording.plain_words(cell).join("") }

fn role_named(cell: Str) -> Role { meaning_of(name_in(cell)).role }

fn has_one_title_at_most(columns: [Column]) -> Bool {
  columns.count(column => column.role is :title) <= 1
}

// `chosen` is what the reader made of the columns, which only counts if they have the same names.
pub fn heading_of(text: Str, chosen: Columns = []) -> Heading? {
  for index, line in text.lines() {
    if not scan.numbers_in(line).is_empty() { continue }
    divider = cells.divider_of(line)
    names = cells.split(line, divider).map(span => cells.text(line[span.start..span.end]))
    known = names.map(name => role_named(name)).filter(role => role is not :ignore)
    if known.size < 2 or known.all(role => role is :note) { continue }
    columns = if chosen.map(column => column.name) == names { chosen } else { as_named(names) }
    return Heading { line: index + 1, divider, columns }
  }

  none
}

// Whether a free line just names some columns, as "Title | ISBN" does. Such a line is passed over,
// but isn't a heading, so nothing is read by it. "Emma - ISBN ?" shows why one name isn't enough.
pub fn names_columns(line: Str) -> Bool {
  names = free_line.split_prose(line).map(cell => name_in(cell)).filter(name => name != "")

  // "Book" may stand in any cell of a book's own line, so only "Title" itself counts here.
  has_title = names.has("title")
  has_isbn = names.any(name => meaning_of(name).role is :isbn)
  are_all_plain = names.all(name => meaning_of(name).is_plain)
  (has_title and has_isbn) or ((has_title or has_isbn) and are_all_plain)
}

fn as_named(names: [Text]) -> Columns {
  var columns = List<Column>()
  for name in names {
    role = role_named(name)
    is_second_title = role is :title and columns.any(column => column.role is :title)
    columns.push(Column { name, role: if is_second_title { :note } else { role } })
  }

  columns
}

pub fn choose(columns: Columns, chosen: Size, role: Role) -> Columns {
  require chosen < columns.size

  claim result.size == columns.size and result[chosen].role == role
  claim every at, column in columns { result[at].name == column.name }

  // No other column changes, except that a title gives way to the new one.
  claim every at, column in columns {
    at == chosen
      or result[at].role
        == (if role is :title and column.role is :title { :note } else { column.role })
  }

  var changed: List<Column> = columns
  for edit column in changed {
    if role is :title and column.role is :title { column.role = :note }
  }

  changed[chosen].role = role
  changed
}
