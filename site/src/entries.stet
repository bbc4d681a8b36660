// Turns a pasted list into entries: one for each book number, and one for each line that has none.
import codec
import sha256
import ./columns { Heading }
import ./isbn
import ./label { Label }
import ./number { Number }
import ./scan { Found }
import ./sheet { Row }
import ./shelf_mark
import ./slips
import ./spelling { spells }

// A line with more numbers than this is a whole list. No title on it is theirs, and it's too long
// for each entry to keep a copy.
const most_numbers_of_one_book = 50

pub type Source = reading_list | holdings

// The reader's decisions are filed under `id`, so it stays the same when other lines come and go.
// `line` counts from 1, and `start` is where `written` begins in that line's bytes.
// `is_on_row` is whether the line was read by its columns.
pub data Entry {
  key id: Text,
  line: Size,
  start: Size,
  written: Text,
  number: Number,
  label: Label,
  is_on_row: Bool = false,
}

pub fn read(text: Str, source: Source = :reading_list, heading: Heading? = none) -> List<Entry> {
  claim are_read_from(result, text.lines(), heading)
  claim if source is :holdings { has_no_record_ids(result) }

  // An approval of one entry never counts for another.
  claim have_distinct_ids(result)

  var entries = read_lines(text.lines(), source, heading)
  finish_ids(edit entries, text)
  if source is :reading_list and heading is not none { keep_former_ids(edit entries, text) }
  entries
}

// Each entry is written where it says, which on a row is in an ISBN cell. Each intact number that
// the scanner finds, on a free line or in such a cell, has an entry.
pub spec fn are_read_from(entries: [Entry], lines: [Str], heading: Heading?) -> Bool {
  (every entry in entries {
    lines.get(entry.line - 1) is some(line)
      and entry.is_written_in(line)
      and entry.keeps_to_isbn_cells(line, heading)
  }) and every at, line in lines { has_the_intact_of(entries, line, at + 1, heading) }
}

pub spec fn Entry.keeps_to_isbn_cells(self, line: Str, heading: Heading?) -> Bool {
  if heading is some(above) and sheet.fits(line, @line, above) {
    @number is :missing or sheet.is_in_isbn_cell(line, above, @start, @start + @written.size)
  }
}

spec fn has_the_intact_of(entries: [Entry], text: Str, line: Size, heading: Heading?) -> Bool {
  if sheet.read_line(text, line, heading) returns kind {
    match kind {
      :free => if scan.numbers_in(text) returns numbers { has_the_intact(entries, numbers) }
      :passed_over => true
      :row(row) => has_the_intact(entries, row.numbers)
    }
  }
}

// Cards, warnings and buttons are all about entries, so none of them is about a shelf mark.
pub spec fn Entry.is_written_in(self, line: [u8]) -> Bool {
  appears_at(line, @written, @start)
    and spells(@written, @number)
    and shelf_mark.are_outside(line, @start, @start + @written.size)
}

spec fn has_the_intact(entries: [Entry], numbers: [Found]) -> Bool {
  every found in numbers {
    if found.number is :intact(_, _) {
      any entry in entries { entry.number == found.number }
    }
  }
}

// No line that has a title and an intact ISBN has an entry for a number of under ten digits.
pub spec fn has_no_record_ids(entries: [Entry]) -> Bool {
  every book in entries {
    if book.is_titled_and_intact() {
      every other in entries {
        other.line != book.line or not other.number.has_under_ten_digits()
      }
    }
  }
}

pub spec fn Entry.is_titled_and_intact(self) -> Bool {
  @label.title != "" and @number is :intact(_, _)
}

// Returns what to call an entry in a sentence.
pub fn Entry.name(self) -> Text {
  if @label.title.is_empty() { "line {@line}" } else { @label.title }
}

// An id begins with its line, or with a long one's fingerprint. Returns the names that it may have.
pub fn names_of_line(text: Str) -> List<Text> {
  [text.trim(), fingerprint(text.trim()), fingerprint(text)]
}

pub fn line_name_in(id: Str) -> Str { id.cut('\n').0.trim() }

fn read_lines(lines: [Str], source: Source, heading: Heading?) -> List<Entry> {
  claim are_read_from(result, lines, heading)
  claim if source is :holdings { has_no_record_ids(result) }

  var entries = List<Entry>()
  for index, line in lines {
    // No earlier entry is on this line, so each line's ids can be judged alone.
    invariant every entry in entries { entry.line <= index }
    invariant if source is :holdings { has_no_record_ids(entries) }

    entries.append(read_line(line, index + 1, source, heading))
  }

  entries
}

// The ids are left unfinished, since they depend on the rest of the list.
pub fn read_line(text: Str, line: Size, source: Source, heading: Heading?) -> List<Entry> {
  claim every entry in result {
    entry.line == line and entry.is_written_in(text) and entry.keeps_to_isbn_cells(text, heading)
  }

  claim has_the_intact_of(result, text, line, heading)
  claim if source is :holdings { has_no_record_ids(result) }
  claim if heading is none { result == read_free_line(text, line, source) }
  claim every entry in result {
    entry.is_on_row == (heading is some(above) and sheet.fits(text, line, above))
  }

  // A row's entries say nothing that isn't in its title and its notes.
  claim if sheet.read_line(text, line, heading) is :row(row) {
    every entry in result { has_words_of(entry, row) }
  }

  match sheet.read_line(text, line, heading) {
    :free => read_free_line(text, line, source)
    :passed_over => []
    :row(row) => read_row(row, text, line, source)
  }
}

spec fn has_words_of(entry: Entry, row: Row) -> Bool {
  entry.label
    == if row.numbers.size > 50 { label.read([]) } else { label.of_row(row.title, row.notes) }
}

fn read_free_line(text: Str, line: Size, source: Source) -> List<Entry> {
  claim every entry in result { entry.line == line and entry.is_written_in(text) }
  claim if scan.numbers_in(text) returns numbers { has_the_intact(result, numbers) }
  claim if source is :holdings { has_no_record_ids(result) }

  numbers = scan.numbers_in(text)
  is_a_list = numbers.size > most_numbers_of_one_book
  words = label.read(if is_a_list { [] } else { scan.parts_between(text, numbers) })
  if numbers.is_empty() {
    if words.title.is_empty() or label.is_heading(text) { return [] }
    return [Entry { id: text.trim(), line, start: 0, written: "", number: :missing, label: words }]
  }

  line_id = if is_a_list { fingerprint(text.trim()) } else { Text(text.trim()) }
  wanted(numbers, words, source).map(found => {
    written = text[found.start..found.end]
    id = "{line_id}\n{written}"
    Entry { id, line, start: found.start, written, number: found.number, label: words }
  })
}

// An id says where its number stands, so that the same digits in another column have another.
fn read_row(row: Row, text: Str, line: Size, source: Source) -> List<Entry> {
  claim every entry in result { entry.line == line and has_words_of(entry, row) }
  claim every entry in result {
    (entry.number is :missing and entry.written == "" and entry.start == 0)
      or any found in row.numbers {
        (entry.start, entry.number) == (found.start, found.number)
          and entry.written == text[found.start..found.end]
      }
  }

  claim has_the_intact(result, row.numbers)
  claim if source is :holdings { has_no_record_ids(result) }

  is_a_list = row.numbers.size > most_numbers_of_one_book
  words = if is_a_list { label.read([]) } else { label.of_row(row.title, row.notes) }
  if row.numbers.is_empty() {
    if row.is_blank { return [] }
    id = "{text}\n"
    return [
      Entry { id, line, start: 0, written: "", number: :missing, label: words, is_on_row: true },
    ]
  }

  line_id = if is_a_list { fingerprint(text) } else { Text(text) }
  wanted(row.numbers, words, source).map(found => {
    written = text[found.start..found.end]
    id = "{line_id}\n{written} at {found.start}"
    Entry {
      id,
      line,
      start: found.start,
      written,
      number: found.number,
      label: words,
      is_on_row: true,
    }
  })
}

// A line with no title is just a run of numbers, and each of those is a book of its own.
fn wanted(numbers: [Found], words: Label, source: Source) -> List<Found> {
  if words.title.is_empty() { numbers } else { without_extras(numbers, source) }
}

// A book's row often has a barcode too, or a second column with the other form of its number. A
// library's may have the id of its record, which only an intact ISBN beside it gives away.
fn without_extras(numbers: [Found], source: Source) -> List<Found> {
  claim every found in result { numbers.has(found) }
  claim every found in numbers {
    if found.number is :intact(_, _) { result.has(found) }
  }

  claim if source is :holdings and any found in result { found.number is :intact(_, _) } {
    every found in result { not found.number.has_under_ten_digits() }
  }

  can_tell_ids = source is :holdings and numbers.any(found => found.number is :intact(_, _))
  likely = numbers.filter(
    found => is_likely_isbn(found.number)
      and not (can_tell_ids and found.number.has_under_ten_digits())
  )
  if likely.is_empty() { return numbers }
  likely.filter(found => not likely.any(other => is_worse_copy(found.number, other.number)))
}

fn is_likely_isbn(number: Number) -> Bool {
  match number {
    :wrong_length(digits) | :wrong_prefix(digits) =>
      digits.size == 9 or isbn.has_book_prefix(digits) or slips.has_slipped_prefix(digits)
    else => true
  }
}

fn is_worse_copy(number: Number, better: Number) -> Bool {
  match (number, better) {
    (:lost_zeros(_, restored), :intact(_, book)) => restored == book
    (:rounded(rounded), :intact(_, book) | :lost_zeros(_, book)) => rounded.could_be(book)
    else => false
  }
}

fn finish_ids(edit entries: List<Entry>, text: Str) {
  claim differ_only_in_ids(entries, old entries) and have_distinct_ids(entries)
  claim every entry in entries { ends_in_a_count(entry.id) }

  tie_to_list(edit entries, text)
  tie_to_twins(edit entries)
  number_repeats(edit entries)
}

// An entry that would be there without the heading too has the id that it would have then. So a
// decision from before columns were read still counts, and no choice of columns can move it.
fn keep_former_ids(edit entries: List<Entry>, text: Str) {
  proved require have_distinct_ids(entries)

  claim differ_only_in_ids(entries, old entries) and have_distinct_ids(entries)

  var former = read_lines(text.lines(), :reading_list, none)
  finish_ids(edit former, text)
  var ids = Map.of(former, entry => (place_of(entry), entry.id))
  spec was = entries
  for at in 0..entries.size {
    invariant differ_only_in_ids(entries, was) and have_distinct_ids(entries[..at])
    invariant every later in at..entries.size { entries[later].id == was[later].id }
    invariant every place, id in ids {
      ends_in_a_count(id)
        and (every other, rival in ids { other == place or rival != id })
        and every done in 0..at { entries[done].id != id }
    }

    invariant every done in 0..at {
      ends_in_a_count(entries[done].id)
        or entries[done].id.bytes == was[done].id.bytes + "\nby column"
    }

    // A former id ends in a count, so a new one is never taken for it.
    entries[at].id = ids.swap_remove(place_of(entries[at])) else "{entries[at].id}\nby column"
  }
}

spec fn ends_in_a_count(id: [u8]) -> Bool { id.size > 0 and id[id.size - 1] is '0'..='9' }

fn place_of(entry: Entry) -> (Size, Size, Text) { (entry.line, entry.start, entry.number.digits()) }

// A rounded number with no title could be another book on another list, so a decision about it
// holds only for this very text.
fn tie_to_list(edit entries: List<Entry>, text: Str) {
  claim differ_only_in_ids(entries, old entries)

  if not entries.any(is_anonymous) { return }
  list_id = fingerprint(text)
  for edit entry in entries {
    if is_anonymous(entry) { entry.id += "\n{list_id}" }
  }
}

fn fingerprint(text: Str) -> Text { codec.hex(sha256.sha256(text)) }

fn is_anonymous(entry: Entry) -> Bool {
  entry.number is :rounded(_) and entry.label.title.is_empty()
}

// Lines that read the same are told apart only by their order, which shifts when one of them comes
// or goes. So a decision about one holds only while there are just as many. After that,
// `twins` drops it.
fn tie_to_twins(edit entries: List<Entry>) {
  claim differ_only_in_ids(entries, old entries)

  var counts = Map<Text, Int>()
  for entry in entries {
    if has_only_its_title(entry) { counts.get_or_insert(entry.id, 0) += 1 }
  }

  for edit entry in entries {
    if counts.get(entry.id) is some(count) and count > 1 { entry.id += "\n{count} alike" }
  }
}

fn has_only_its_title(entry: Entry) -> Bool {
  entry.number is :missing or (entry.number is :rounded(_) and not entry.label.title.is_empty())
}

// Two entries that read the same may be different books, and each needs its own approval.
fn number_repeats(edit entries: List<Entry>) {
  claim differ_only_in_ids(entries, old entries)
  claim have_distinct_ids(entries)
  claim every entry in entries { ends_in_a_count(entry.id) }

  spec was = entries
  var counts = Map<Text, Int>()
  for at in 0..entries.size {
    invariant every _, count in counts { count >= 1 }
    invariant have_distinct_ids(entries[..at])
    invariant every done in 0..at {
      any count in 1..=(counts.get(was[done].id) else 0) {
        is_numbered(entries[done].id, was[done].id, count)
      }
    }

    count = (counts.get(entries[at].id) else 0) + 1
    counts[entries[at].id] = count
    entries[at].id += "\n{count}"
  }
}

spec fn is_numbered(id: [u8], stem: [u8], count: Int) -> Bool {
  opaque
  id == stem + "\n" + signed_decimal(count)
}

proof fn an_id_is_numbered_one_way(
  id: [u8],
  stem: [u8],
  count: Int,
  other_stem: [u8],
  other_count: Int,
) {
  about is_numbered(id, stem, count), is_numbered(id, other_stem, other_count)

  require is_numbered(id, stem, count) and is_numbered(id, other_stem, other_count)

  claim stem == other_stem and count == other_count

  // A count has no line break in it, so both stems end at the id's last one.
  prove stem.size == other_stem.size
}

spec fn have_distinct_ids(entries: [Entry]) -> Bool {
  every later in 0..entries.size {
    every earlier in 0..later { entries[earlier].id != entries[later].id }
  }
}

spec fn differ_only_in_ids(now: [Entry], was: [Entry]) -> Bool {
  now.size == was.size and every at, entry in was { now[at] == Entry { ..entry, id: now[at].id } }
}
