// The library's holdings, indexed so that a list of many thousands can be searched as someone
// types.
import ./entries { Entry }
import ./isbn { Isbn }
import ./label { Label }
import ./number { Rounded }

// Only an intact number counts as held. `damaged` has the others that were written down.
pub type Catalog {
  pub readonly damaged: List<Entry>,
  pub readonly rows: List<Entry>,
  row_of_book: Map<Isbn, Size>,
  rows_with_word: Map<Text, List<Size>>,
  by_cell_value: List<(Int, Isbn)>,
}
  claim is_book_index(@row_of_book, @rows)

pub fn Catalog.new(text: Str) -> Catalog {
  claim result.rows == entries.read(text)
  claim result.damaged == result.rows.filter(row => row.number is not :intact(_, _) | :missing)

  rows = entries.read(text)
  row_of_book = index_books(rows)
  Catalog {
    damaged: rows.filter(row => row.number.intact_book() is none and row.number is not :missing),
    rows_with_word: index_words(rows),
    by_cell_value: index_cell_values(row_of_book.keys()),
    row_of_book,
    rows,
  }
}

spec fn is_book_index(row_of_book: Map<Isbn, Size>, rows: [Entry]) -> Bool {
  (every book, at in row_of_book { at < rows.size and rows[at].number.intact_book() == book })
    and every row in rows {
      if row.number is :intact(_, book) { row_of_book.has(book) }
    }
}

fn index_books(rows: [Entry]) -> Map<Isbn, Size> {
  claim is_book_index(result, rows)

  var index = Map<Isbn, Size>()
  for at, row in rows {
    invariant is_book_index(index, rows[..at])

    if row.number is :intact(_, book) and not index.has(book) { index[book] = at }
  }

  index
}

fn index_words(rows: [Entry]) -> Map<Text, List<Size>> {
  var index = Map<Text, List<Size>>()
  for at, row in rows {
    for word in Set.of(row.label.words) { index.get_or_insert(word, []).push(at) }
  }

  index
}

fn index_cell_values(books: [Isbn]) -> List<(Int, Isbn)> {
  var index = List<(Int, Isbn)>()
  for book in books {
    for value in number.cell_values(book) { index.push((value, book)) }
  }

  index.sort_by(pair => pair.0)
  index
}

pub fn Catalog.book_count(self) -> Size { @row_of_book.size }

pub fn Catalog.holds(self, book: Isbn) -> Bool {
  claim result == any row in @rows { row.number is :intact(_, written) and written == book }

  @row_of_book.has(book)
}

pub fn Catalog.row_for(self, book: Isbn) -> Entry? {
  claim (result is not none) == @holds(book)
  claim if result is some(row) { @rows.has(row) and row.number.intact_book() == book }

  @rows[try @row_of_book.get(book)]
}

// Returns the rows that have this title, whatever state their numbers are in.
pub fn Catalog.rows_titled(self, wanted: Label) -> List<Entry> {
  rarest = wanted.title_words.min_by(word => @rows_with_word.get(word)?.size else 0) else return []
  positions = @rows_with_word.get(rarest) else return []
  positions.filter(at => @rows[at].label.agrees_with(wanted)).map(at => @rows[at])
}

pub fn Catalog.count_fitting(self, rounded: Rounded) -> Size { @fitting(rounded).size }

pub fn Catalog.books_fitting(self, rounded: Rounded, at_most: Size) -> List<Isbn> {
  fitting = @fitting(rounded)
  fitting[..min(at_most, fitting.size)].map(pair => pair.1)
}

fn Catalog.fitting(self, rounded: Rounded) -> [(Int, Isbn)] {
  (least, most) = rounded.bounds()
  from = @by_cell_value.partition_point(pair => pair.0 < least)
  to = @by_cell_value.partition_point(pair => pair.0 <= most)
  @by_cell_value[from..to]
}
