// The library's holdings, indexed so that a list of many thousands can be searched as someone
// types.
import ./entries { Entry }
import ./isbn { Isbn }
import ./label { Label }
import ./number { Rounded }

// Only an intact number counts as held. `damaged` has the others that were written down.
pub type Catalog {
  pub readonly damaged: List<Entry> = [],
  rows: List<Entry> = [],
  row_of_book: Map<Isbn, Size> = Map(),
  rows_with_word: Map<Text, List<Size>> = Map(),
  by_cell_value: List<(Int, Isbn)> = [],
}

pub fn Catalog.new(text: Str) -> Catalog {
  var catalog = Catalog {}
  for row in entries.read(text) { catalog.add(row) }
  catalog.by_cell_value.sort_by(pair => pair.0)
  catalog
}

fn Catalog.add(edit self, take row: Entry) {
  for word in Set.of(row.label.words) { @rows_with_word.get_or_insert(word, []).push(@rows.size) }
  match row.number {
    :intact(_, book) if not @holds(book) => {
      @row_of_book[book] = @rows.size
      for value in number.cell_values(book) { @by_cell_value.push((value, book)) }
    }
    :intact(_, _) | :missing => {}
    else => @damaged.push(row)
  }

  @rows.push(row)
}

pub fn Catalog.book_count(self) -> Size { @row_of_book.size }

pub fn Catalog.holds(self, book: Isbn) -> Bool { @row_of_book.has(book) }

pub fn Catalog.row_for(self, book: Isbn) -> Entry? { @rows[try @row_of_book.get(book)] }

// Returns the rows that have this title, whatever state their numbers are in.
pub fn Catalog.rows_titled(self, wanted: Label) -> List<Entry> {
  rarest = wanted.title_words.min_by(word => @rows_with_word.get(word)?.size else 0) else return []
  positions = @rows_with_word.get(rarest) else return []
  positions.filter(at => @rows[at].label.agrees_with(wanted)).map(at => @rows[at])
}

pub fn Catalog.count_fitting(self, rounded: Rounded) -> Size { @fitting(rounded).size }

pub fn Catalog.books_fitting(self, rounded: Rounded, at_most: Size) -> List<Isbn> {
  fitting = @fitting(rounded)
  fitting[..min(at_most, fitting.size)].map(pair => pair.1)
}

fn Catalog.fitting(self, rounded: Rounded) -> [(Int, Isbn)] {
  (least, most) = rounded.bounds()
  from = @by_cell_value.partition_point(pair => pair.0 < least)
  to = @by_cell_value.partition_point(pair => pair.0 <= most)
  @by_cell_value[from..to]
}
