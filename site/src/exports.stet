// The three lists, as they leave the page.
import csv
import ./entries { Entry }
import ./explain
import ./isbn
import ./label { Label }
import ./listing { BookRow }
import ./stray_numbers

// Returns a line for each book, to paste into a message or a library's form.
pub fn as_text(rows: [BookRow]) -> Text { rows.map(line).join("\n") }

fn line(row: BookRow) -> Text {
  claim result.starts_with(isbn.printed(row.book))

  all = cells(row)
  all[0] + all[1..].filter(note => not note.is_empty()).map(note => " — {note}").join("")
}

pub fn as_csv(rows: [BookRow]) -> Text {
  var writer = csv.Writer.for_people(',')
  writer.write_row(["ISBN", "Title", "Details", "At the library"])
  for row in rows { writer.write_row(cells(row)) }

  // Without a byte-order mark, Excel garbles accented letters.
  "\u{feff}{writer.take_text()}"
}

// Both exports say just this about a book.
fn cells(row: BookRow) -> List<Text> {
  claim result.size == 4 and result[0] == isbn.printed(row.book)
  claim every at, text in [row.title, row.details, row.at_library] {
    is_cleared(text, result[at + 1])
  }

  [isbn.printed(row.book), cleared(row.title), cleared(row.details), cleared(row.at_library)]
}

// Returns a line for each entry that needs another look, to paste into a message to the club.
pub fn doubtful_as_text(doubtful: [Entry]) -> Text { doubtful.map(doubtful_line).join("\n") }

fn doubtful_line(entry: Entry) -> Text {
  claim result.starts_with("Line {entry.line} — ")
  claim result.ends_with(" — {explain.damage_name(entry.number)}")

  words = doubtful_words(entry.label).filter(part => not part.is_blank())
  "Line {entry.line}{words.map(part => " — {part}").join("")} — {explain.damage_name(entry.number)}"
}

// A card shows its damaged number after these, but only a valid number may leave the page.
fn doubtful_words(label: Label) -> List<Text> {
  claim result.size == 2
    and is_cleared(label.title, result[0])
    and is_cleared(label.details, result[1])

  [cleared(label.title), cleared(label.details)]
}

// Nobody can take a damaged number from the copy, since nothing in a line depends on its digits.
pub proof fn a_damaged_number_stays_on_its_card(entry: Entry, other: Entry) {
  require entry.line == other.line and entry.label == other.label
  require explain.damage_name(entry.number) == explain.damage_name(other.number)

  claim doubtful_line(entry) == doubtful_line(other)
}

// Every title and note goes through this on its way out.
fn cleared(text: Str) -> Text {
  claim is_cleared(text, result)

  stray_numbers.remove(stray_numbers.remove_scientific(text))
}

// What's exported has no stray number, and a text that had nothing like one is exported as it is.
spec fn is_cleared(text: Str, exported: Str) -> Bool {
  chars = text.char_list()
  is_innocent = (stray_numbers.has_few_digits(chars) or stray_numbers.is_harmless(chars))
    and not stray_numbers.has_scientific(text)
  stray_numbers.has_none(exported.char_list())
    and (not is_innocent or exported.char_list() == chars)
}
