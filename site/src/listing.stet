// The rows of a finished list, as they're shown and exported.
import fields
import ./catalog { Catalog }
import ./entries { Entry }
import ./isbn { Isbn }
import ./label { Label }
import ./lists { Books, Decisions }
import ./shelf_mark

// `at_library` is what the holdings say about the book, such as its shelf mark.
pub data BookRow {
  key book: Isbn,
  title: Text,
  details: Text,
  at_library: Text,
  lines: Text,
  is_repaired: Bool,
}

pub BookRow is fields.Fields

pub fn rows(books: Books, decisions: Decisions, catalog: Catalog) -> List<BookRow> {
  claim result.map(row => row.book) == books.keys()
  claim every row in result {
    books.get(row.book) is some(named) and has_its_own_title(row, named, catalog)
  }

  claim every row in result {
    if catalog.row_for(row.book) is some(held) { says_where_it_is(row, held.label) }
  }

  books.map((book, named) => row(book, named, decisions, catalog))
}

// A book has the title and notes of an entry that names it. If none has a title, it has the
// library's, if any, and the notes of one that has some.
spec fn has_its_own_title(row: BookRow, named: [Entry], catalog: Catalog) -> Bool {
  if any entry in named { entry.label.title != "" } {
    row.title != "" and any entry in named {
      entry.label.title == row.title and entry.label.details == row.details
    }
  } else {
    row.title == (catalog.row_for(row.book)?.label.title else "")
      and if row.details == "" {
        every entry in named { entry.label.details == "" }
      } else {
        any entry in named { entry.label.details == row.details }
      }
  }
}

// A row has all the library's notes, and its title too if there's a shelf mark in that.
spec fn says_where_it_is(row: BookRow, held: Label) -> Bool {
  has_mark = any at in 0..held.title.size { shelf_mark.end_of(held.title, at) is not none }
  row.at_library.ends_with(held.details)
    and (not has_mark or row.title == held.title or row.at_library.starts_with(held.title))
}

fn row(book: Isbn, named: [Entry], decisions: Decisions, catalog: Catalog) -> BookRow {
  claim result.book == book and has_its_own_title(result, named, catalog)

  own = copy named.first_where(entry => not entry.label.title.is_empty())?.label
  noted = copy named.first_where(entry => not entry.label.details.is_empty())?.label
  held = catalog.row_for(book)?.label
  BookRow {
    book,
    title: own?.title else held?.title else "",
    details: own?.details else noted?.details else "",
    at_library: held.map(label => library_note(label, own)) else "",
    lines: line_numbers(named),
    is_repaired: named.any(entry => decisions.has(entry.id)),
  }
}

// The library's title is given if it isn't the reader's, so that a wrong number stands out, or if
// she needs the shelf mark that's in it.
fn library_note(held: Label, own: Label?) -> Text {
  label = own else return held.details
  if label.agrees_with(held) and not shelf_mark.is_in(held.title) {
    held.details
  } else {
    held.in_full()
  }
}

// Returns "line 4", or "lines 4, 15".
pub fn line_numbers(named: [Entry]) -> Text {
  var lines = List<Text>()
  for entry in named {
    if lines.last() != "{entry.line}" { lines.push("{entry.line}") }
  }

  "{if lines.size == 1 { "line" } else { "lines" }} {lines.join(", ")}"
}
