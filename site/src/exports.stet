// The finished lists, as they leave the page.
import csv
import ./isbn
import ./listing { Row }

// Returns a line for each book, to paste into a message or a library's form.
pub fn as_text(rows: [Row]) -> Text { rows.map(line).join("\n") }

fn line(row: Row) -> Text {
  claim result.starts_with(isbn.printed(row.book))

  notes = [row.title, row.details, row.at_library].filter(note => not note.is_empty())
  isbn.printed(row.book) + notes.map(note => " — {note}").join("")
}

pub fn as_csv(rows: [Row]) -> Text {
  var writer = csv.Writer.for_people(',')
  writer.write_row(["ISBN", "Title", "Details", "At the library"])
  for row in rows {
    writer.write_row([isbn.printed(row.book), row.title, row.details, row.at_library])
  }

  // Without a byte-order mark, Excel garbles accented letters.
  "\u{feff}{writer.take_text()}"
}
