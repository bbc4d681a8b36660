// Turns a pasted list into entries: one for each book number, and one for each line that has none.
import ./columns { Heading }
import ./entry_ids
import ./free_line
import ./isbn
import ./label { Label }
import ./number { Number }
import ./scan { Found }
import ./sheet { Row }
import ./shelf_mark
import ./slips
import ./spelling { spells }

const most_numbers_of_one_book = 50

pub type Source = reading_list | holdings

// The reader's decisions are filed under `id`, which entry_ids.stet describes.
// `line` counts from 1, and `start` is where `written` begins in that line's bytes.
// `is_on_row` is whether the line was read by its columns.
pub data Entry {
  key id: Text,
  line: Size,
  start: Size,
  written: Text,
  number: Number,
  label: Label,
  is_on_row: Bool = false,
}

pub fn read(text: Str, source: Source = :reading_list, heading: Heading? = none) -> List<Entry> {
  claim are_read_from(result, text.lines(), heading)
  claim if source is :holdings { has_no_record_ids(result) }

  // An approval of one entry never counts for another.
  claim have_distinct_ids(result)

  lines = text.lines()
  var entries = read_lines(lines, source, heading)

  // Nothing is decided about a holding, so its id needn't outlast a choice of columns.
  ids = if source is :reading_list and heading is not none {
    entry_ids.under_heading(entries, read_lines(lines, source, none), text)
  } else {
    entry_ids.of(entries, text)
  }

  for at, id in take ids { entries[at].id = id }
  entries
}

spec fn have_distinct_ids(entries: [Entry]) -> Bool {
  every later in 0..entries.size {
    every earlier in 0..later { entries[earlier].id != entries[later].id }
  }
}

// Each entry is written where it says, which on a row is in an ISBN cell. Each intact number that
// the scanner finds, on a free line or in such a cell, has an entry.
pub spec fn are_read_from(entries: [Entry], lines: [Str], heading: Heading?) -> Bool {
  (every entry in entries {
    lines.get(entry.line - 1) is some(line)
      and entry.is_written_in(line)
      and entry.keeps_to_isbn_cells(line, heading)
  }) and every at, line in lines { has_the_intact_of(entries, line, at + 1, heading) }
}

pub spec fn Entry.keeps_to_isbn_cells(self, line: Str, heading: Heading?) -> Bool {
  if heading is some(above) and sheet.fits(line, @line, above) {
    @number is :missing or sheet.is_in_isbn_cell(line, above, @start, @start + @written.size)
  }
}

spec fn has_the_intact_of(entries: [Entry], text: Str, line: Size, heading: Heading?) -> Bool {
  if sheet.read_line(text, line, heading) returns kind {
    match kind {
      :free => if scan.numbers_in(text) returns numbers { has_the_intact(entries, numbers) }
      :passed_over => true
      :row(row) => has_the_intact(entries, row.numbers)
    }
  }
}

// Cards, warnings and buttons are all about entries, so none of them is about a shelf mark.
pub spec fn Entry.is_written_in(self, line: [u8]) -> Bool {
  appears_at(line, @written, @start)
    and spells(@written, @number)
    and shelf_mark.are_outside(line, @start, @start + @written.size)
}

spec fn has_the_intact(entries: [Entry], numbers: [Found]) -> Bool {
  every found in numbers {
    if found.number is :intact(_, _) {
      any entry in entries { entry.number == found.number }
    }
  }
}

// No line that has a title and an intact ISBN has an entry for a number of under ten digits.
pub spec fn has_no_record_ids(entries: [Entry]) -> Bool {
  every book in entries {
    if book.is_titled_and_intact() {
      every other in entries {
        other.line != book.line or not other.number.has_under_ten_digits()
      }
    }
  }
}

pub spec fn Entry.is_titled_and_intact(self) -> Bool {
  @label.title != "" and @number is :intact(_, _)
}

// Returns what to call an entry in a sentence.
pub fn Entry.name(self) -> Text {
  if @label.title.is_empty() { "line {@line}" } else { @label.title }
}

// A line with this many numbers is a whole list, so no title on it is theirs.
pub fn is_whole_list(number_count: Int) -> Bool { number_count > most_numbers_of_one_book }

fn read_lines(lines: [Str], source: Source, heading: Heading?) -> List<Entry> {
  claim are_read_from(result, lines, heading)
  claim if source is :holdings { has_no_record_ids(result) }

  var entries = List<Entry>()
  for index, line in lines {
    // No earlier entry is on this line, so each line's record ids can be judged alone.
    invariant every entry in entries { entry.line <= index }

    // What holds of each line's entries then holds of them all.
    invariant if source is :holdings { has_no_record_ids(entries) }

    entries.append(read_line(line, index + 1, source, heading))
  }

  entries
}

// The ids are left blank, since they depend on the rest of the list.
pub fn read_line(text: Str, line: Size, source: Source, heading: Heading?) -> List<Entry> {
  claim every entry in result {
    entry.line == line and entry.is_written_in(text) and entry.keeps_to_isbn_cells(text, heading)
  }

  claim has_the_intact_of(result, text, line, heading)
  claim if source is :holdings { has_no_record_ids(result) }
  claim if heading is none { result == read_free_line(text, line, source) }
  claim every entry in result {
    entry.is_on_row == (heading is some(above) and sheet.fits(text, line, above))
  }

  // A row's entries say nothing that isn't in its title and its notes.
  claim if sheet.read_line(text, line, heading) is :row(row) {
    every entry in result { has_words_of(entry, row) }
  }

  match sheet.read_line(text, line, heading) {
    :free => read_free_line(text, line, source)
    :passed_over => []
    :row(row) => read_row(row, text, line, source)
  }
}

spec fn has_words_of(entry: Entry, row: Row) -> Bool {
  entry.label
    == if row.numbers.size > 50 { label.blank } else { label.of_row(row.title, row.notes) }
}

fn read_free_line(text: Str, line: Size, source: Source) -> List<Entry> {
  claim every entry in result { entry.line == line and entry.is_written_in(text) }
  claim if scan.numbers_in(text) returns numbers { has_the_intact(result, numbers) }
  claim if source is :holdings { has_no_record_ids(result) }

  numbers = scan.numbers_in(text)
  words = if is_whole_list(numbers.size) {
    label.blank
  } else {
    free_line.label_of(scan.parts_between(text, numbers))
  }

  if numbers.is_empty() and (words.title.is_empty() or columns.names_columns(text)) { return [] }
  entries_for(wanted(numbers, words, source), words, text, line)
}

fn read_row(row: Row, text: Str, line: Size, source: Source) -> List<Entry> {
  claim every entry in result { entry.line == line and has_words_of(entry, row) }
  claim every entry in result {
    (entry.number is :missing and entry.written == "" and entry.start == 0)
      or any found in row.numbers {
        (entry.start, entry.number) == (found.start, found.number)
          and entry.written == text[found.start..found.end]
      }
  }

  claim has_the_intact(result, row.numbers)
  claim if source is :holdings { has_no_record_ids(result) }

  if row.numbers.is_empty() and row.is_blank { return [] }
  words = if is_whole_list(row.numbers.size) {
    label.blank
  } else {
    label.of_row(row.title, row.notes)
  }

  entries_for(wanted(row.numbers, words, source), words, text, line, is_on_row: true)
}

// Returns an entry for each of a line's numbers, or just one if it has none.
fn entries_for(
  numbers: [Found],
  label: Label,
  text: Str,
  line: Size,
  is_on_row: Bool = false,
) -> List<Entry> {
  if numbers.is_empty() {
    return [Entry { id: "", line, start: 0, written: "", number: :missing, label, is_on_row }]
  }

  numbers.map(found => {
    written = text[found.start..found.end]
    Entry { id: "", line, start: found.start, written, number: found.number, label, is_on_row }
  })
}

// A line with no title is just a run of numbers, and each of those is a book of its own.
fn wanted(numbers: [Found], words: Label, source: Source) -> List<Found> {
  if words.title.is_empty() { numbers } else { without_extras(numbers, source) }
}

// A book's row often has a barcode too, or a second column with the other form of its number. A
// library's may have the id of its record, which only an intact ISBN beside it gives away.
fn without_extras(numbers: [Found], source: Source) -> List<Found> {
  claim every found in result { numbers.has(found) }
  claim every found in numbers {
    if found.number is :intact(_, _) { result.has(found) }
  }

  claim if source is :holdings and any found in result { found.number is :intact(_, _) } {
    every found in result { not found.number.has_under_ten_digits() }
  }

  can_tell_ids = source is :holdings and numbers.any(found => found.number is :intact(_, _))
  likely = numbers.filter(
    found => is_likely_isbn(found.number)
      and not (can_tell_ids and found.number.has_under_ten_digits())
  )
  if likely.is_empty() { return numbers }
  likely.filter(found => not likely.any(other => is_worse_copy(found.number, other.number)))
}

fn is_likely_isbn(number: Number) -> Bool {
  match number {
    :wrong_length(digits) | :wrong_prefix(digits) =>
      digits.size == 9 or isbn.has_book_prefix(digits) or slips.has_slipped_prefix(digits)
    else => true
  }
}

fn is_worse_copy(number: Number, better: Number) -> Bool {
  match (number, better) {
    (:lost_zeros(_, restored), :intact(_, book)) => restored == book
    (:rounded(rounded), :intact(_, book) | :lost_zeros(_, book)) => rounded.could_be(book)
    else => false
  }
}
