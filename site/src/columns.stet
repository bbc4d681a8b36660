// Finds a list's heading, and says what each of its columns is read as.
import json { Json }
import ./cells { Divider }
import ./label
import ./scan

pub table Role | caption: Str {
  title        | "Title"
  isbn         | "ISBN"
  note         | "Note"
  ignore       | "Ignore"
}

pub Role is Json

pub data Column { name: Text, role: Role }
pub Column is Json

pub type Columns = List<Column> where has_one_title_at_most(it), "only one column can be the title"

// `line` counts from 1.
pub data Heading { line: Size, divider: Divider, columns: Columns }

table role_named(name: Str) -> Role {
  "title" or "book" or "booktitle"  => :title
  "isbn" or "isbn10" or "isbn13"    => :isbn
  "author" or "notes" or "shelf" or "callnumber" or "callno" => :note
  "dewey" or "location" or "branch" => :note
  else                              => :ignore
}

fn has_one_title_at_most(columns: [Column]) -> Bool {
  columns.count(column => column.role is :title) <= 1
}

// `chosen` is what the reader made of the columns, which only counts if they have the same names.
pub fn heading_of(text: Str, chosen: Columns = []) -> Heading? {
  for index, line in text.lines() {
    if not scan.numbers_in(line).is_empty() { continue }
    divider = cells.divider_of(line)
    names = cells.split(line, divider).map(span => cells.text(line[span.start..span.end]))
    known =
      names.map(name => role_named(label.column_name(name))).filter(role => role is not :ignore)
    if known.size < 2 or known.all(role => role is :note) { continue }
    columns = if chosen.map(column => column.name) == names { chosen } else { as_named(names) }
    return Heading { line: index + 1, divider, columns }
  }

  none
}

fn as_named(names: [Text]) -> Columns {
  var columns = List<Column>()
  for name in names {
    role = role_named(label.column_name(name))
    is_second_title = role is :title and columns.any(column => column.role is :title)
    columns.push(Column { name, role: if is_second_title { :note } else { role } })
  }

  columns
}

pub fn choose(columns: Columns, chosen: Size, role: Role) -> Columns {
  require chosen < columns.size

  claim result.size == columns.size and result[chosen].role == role
  claim every at, column in columns { result[at].name == column.name }

  // No other column changes, except that a title gives way to the new one.
  claim every at, column in columns {
    at == chosen
      or result[at].role
        == (if role is :title and column.role is :title { :note } else { column.role })
  }

  var changed: List<Column> = columns
  for edit column in changed {
    if role is :title and column.role is :title { column.role = :note }
  }

  changed[chosen].role = role
  changed
}
