// The finished lists, as they leave the page.
import csv
import ./isbn
import ./listing { Row }
import ./stray_numbers

// Returns a line for each book, to paste into a message or a library's form.
pub fn as_text(rows: [Row]) -> Text { rows.map(line).join("\n") }

fn line(row: Row) -> Text {
  claim result.starts_with(isbn.printed(row.book))

  all = cells(row)
  all[0] + all[1..].filter(note => not note.is_empty()).map(note => " — {note}").join("")
}

pub fn as_csv(rows: [Row]) -> Text {
  var writer = csv.Writer.for_people(',')
  writer.write_row(["ISBN", "Title", "Details", "At the library"])
  for row in rows { writer.write_row(cells(row)) }

  // Without a byte-order mark, Excel garbles accented letters.
  "\u{feff}{writer.take_text()}"
}

// Both exports say just this about a book.
fn cells(row: Row) -> List<Text> {
  claim result.size == 4 and result[0] == isbn.printed(row.book)
  claim every at in 1..result.size { stray_numbers.has_none(result[at].char_list()) }
  claim if stray_numbers.has_few_digits(row.title.char_list())
      and not stray_numbers.has_scientific(row.title) {
    result[1].char_list() == row.title.char_list()
  }

  claim every at, text in [row.title, row.details, row.at_library] {
    if stray_numbers.is_harmless(text.char_list()) and not stray_numbers.has_scientific(text) {
      result[at + 1].char_list() == text.char_list()
    }
  }

  [isbn.printed(row.book), cleared(row.title), cleared(row.details), cleared(row.at_library)]
}

fn cleared(text: Str) -> Text { stray_numbers.remove(stray_numbers.remove_scientific(text)) }
