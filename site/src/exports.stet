// The three lists, as they leave the page.
import csv
import ./entries { Entry }
import ./explain
import ./isbn
import ./label { Label }
import ./listing { Row }
import ./stray_numbers

// Returns a line for each book, to paste into a message or a library's form.
pub fn as_text(rows: [Row]) -> Text { rows.map(line).join("\n") }

fn line(row: Row) -> Text {
  claim result.starts_with(isbn.printed(row.book))

  all = cells(row)
  all[0] + all[1..].filter(note => not note.is_empty()).map(note => " — {note}").join("")
}

pub fn as_csv(rows: [Row]) -> Text {
  var writer = csv.Writer.for_people(',')
  writer.write_row(["ISBN", "Title", "Details", "At the library"])
  for row in rows { writer.write_row(cells(row)) }

  // Without a byte-order mark, Excel garbles accented letters.
  "\u{feff}{writer.take_text()}"
}

// Both exports say just this about a book.
fn cells(row: Row) -> List<Text> {
  claim result.size == 4 and result[0] == isbn.printed(row.book)
  claim every at in 1..result.size { stray_numbers.has_none(result[at].char_list()) }
  claim if stray_numbers.has_few_digits(row.title.char_list())
      and not stray_numbers.has_scientific(row.title) {
    result[1].char_list() == row.title.char_list()
  }

  claim every at, text in [row.title, row.details, row.at_library] {
    if stray_numbers.is_harmless(text.char_list()) and not stray_numbers.has_scientific(text) {
      result[at + 1].char_list() == text.char_list()
    }
  }

  [isbn.printed(row.book), cleared(row.title), cleared(row.details), cleared(row.at_library)]
}

// Returns a line for each entry that needs another look, to paste into a message to the club.
pub fn doubtful_as_text(doubtful: [Entry]) -> Text { doubtful.map(doubtful_line).join("\n") }

fn doubtful_line(entry: Entry) -> Text {
  claim result.starts_with("Line {entry.line} — ")
  claim result.ends_with(" — {explain.damage_name(entry.number)}")

  words = doubtful_words(entry.label).filter(part => not part.is_blank())
  "Line {entry.line}{words.map(part => " — {part}").join("")} — {explain.damage_name(entry.number)}"
}

// A card shows its damaged number after these, but only a valid number may leave the page.
fn doubtful_words(label: Label) -> List<Text> {
  claim result.size == 2 and every part in result { stray_numbers.has_none(part.char_list()) }
  claim every at, text in [label.title, label.details] {
    if stray_numbers.is_harmless(text.char_list()) and not stray_numbers.has_scientific(text) {
      result[at].char_list() == text.char_list()
    }
  }

  [cleared(label.title), cleared(label.details)]
}

// Nobody can take a damaged number from the copy, since nothing in a line depends on its digits.
pub proof fn a_damaged_number_stays_on_its_card(entry: Entry, other: Entry) {
  require entry.line == other.line and entry.label == other.label
  require explain.damage_name(entry.number) == explain.damage_name(other.number)

  claim doubtful_line(entry) == doubtful_line(other)
}

fn cleared(text: Str) -> Text { stray_numbers.remove(stray_numbers.remove_scientific(text)) }
