// The library's holdings, indexed so that a list of many thousands can be searched as someone
// types.
import ./columns { Heading }
import ./entries { Entry }
import ./isbn { Isbn }
import ./label { Label }
import ./number { Rounded }

// Only an intact number counts as held. `damaged` has the others that were written down.
pub type Catalog {
  pub readonly damaged: List<Entry>,
  pub readonly rows: List<Entry>,
  row_of_book: Map<Isbn, Size>,
  rows_with_word: Map<Text, List<Size>>,
  by_cell_value: List<(Int, Isbn)>,
}
  claim is_book_index(@row_of_book, @rows)
  claim is_word_index(@rows_with_word, @rows)
  claim is_value_index(@by_cell_value, @row_of_book.keys())

pub fn Catalog.new(text: Str, heading: Heading? = none) -> Catalog {
  claim result.rows == entries.read(text, source: :holdings, heading)
  claim result.damaged == result.rows.filter(row => row.number is not :intact(_, _) | :missing)

  rows = entries.read(text, source: :holdings, heading)
  row_of_book = index_books(rows)
  Catalog {
    damaged: rows.filter(row => row.number.intact_book() is none and row.number is not :missing),
    rows_with_word: index_words(rows),
    by_cell_value: index_cell_values(row_of_book.keys()),
    row_of_book,
    rows,
  }
}

spec fn is_book_index(row_of_book: Map<Isbn, Size>, rows: [Entry]) -> Bool {
  (every book, at in row_of_book { at < rows.size and rows[at].number.intact_book() == book })
    and every row in rows {
      if row.number is :intact(_, book) { row_of_book.has(book) }
    }
}

fn index_books(rows: [Entry]) -> Map<Isbn, Size> {
  claim is_book_index(result, rows)

  var index = Map<Isbn, Size>()
  for at, row in rows {
    if row.number is :intact(_, book) and not index.has(book) { index[book] = at }
  }

  index
}

spec fn is_word_index(index: Map<Text, List<Size>>, rows: [Entry]) -> Bool {
  every at, row in rows {
    every word in row.label.words { is_listed(index, word, at) }
  }
}

spec fn is_listed(index: Map<Text, List<Size>>, word: Str, at: Int) -> Bool {
  index.get(word) is some(positions) and any position in positions { position == at }
}

fn index_words(rows: [Entry]) -> Map<Text, List<Size>> {
  claim is_word_index(result, rows)

  var index = Map<Text, List<Size>>()
  for at, row in rows {
    for done, word in row.label.words {
      invariant every earlier in row.label.words[..done] { is_listed(index, earlier, at) }

      list_once(edit index, word, at)
    }
  }

  index
}

fn list_once(edit index: Map<Text, List<Size>>, word: Str, at: Size) {
  claim is_listed(index, word, at)
  claim every other: Text {
    every row: Size {
      if is_listed(old index, other, row) { is_listed(index, other, row) }
    }
  }

  edit positions = index.get_or_insert(word, [])
  if positions.last() != at { positions.push(at) }
}

spec fn is_value_index(index: [(Int, Isbn)], books: [Isbn]) -> Bool {
  has_just_the_values(index, books) and every later in 0..index.size {
    every earlier in 0..later { index[earlier].0 <= index[later].0 }
  }
}

spec fn has_just_the_values(index: [(Int, Isbn)], books: [Isbn]) -> Bool {
  (every pair in index { books.has(pair.1) and number.is_cell_value(pair.0, pair.1) })
    and every book in books {
      every value: Int {
        if number.is_cell_value(value, book) { index.has((value, book)) }
      }
    }
}

fn index_cell_values(books: [Isbn]) -> List<(Int, Isbn)> {
  claim is_value_index(result, books)

  var index = List<(Int, Isbn)>()
  for at, book in books {
    invariant has_just_the_values(index, books[..at])

    index.append(number.cell_values(book).map(value => (value, book)))
  }

  index.sort_by(pair => pair.0)
  index
}

pub fn Catalog.book_count(self) -> Size { @row_of_book.size }

pub fn Catalog.holds(self, book: Isbn) -> Bool {
  claim result == any row in @rows { row.number is :intact(_, written) and written == book }

  @row_of_book.has(book)
}

pub fn Catalog.row_for(self, book: Isbn) -> Entry? {
  claim (result is not none) == @holds(book)
  claim if result is some(row) { @rows.has(row) and row.number.intact_book() == book }

  @rows[try @row_of_book.get(book)]
}

// Returns the rows that have this title, whatever state their numbers are in.
pub fn Catalog.rows_titled(self, wanted: Label) -> List<Entry> {
  claim every row in result { @rows.has(row) and row.label.agrees_with(wanted) }
  claim every row in @rows {
    if row.label.agrees_with(wanted) { result.has(row) }
  }

  rarest = wanted.title_words.min_by(word => @rows_with_word.get(word)?.size else 0) else return []
  positions = @rows_with_word.get(rarest) else return []
  positions.filter(at => @rows[at].label.agrees_with(wanted)).map(at => @rows[at])
}

pub fn Catalog.count_fitting(self, rounded: Rounded) -> Size { @fitting(rounded).size }

pub fn Catalog.books_fitting(self, rounded: Rounded, at_most: Size) -> List<Isbn> {
  claim every book in result { @holds(book) and rounded.fits(book) }
  claim every book: Isbn {
    if @holds(book) and rounded.fits(book) { result.has(book) or result.size == at_most }
  }

  fitting = @fitting(rounded)
  fitting[..min(at_most, fitting.size)].map(pair => pair.1)
}

fn Catalog.fitting(self, rounded: Rounded) -> [(Int, Isbn)] {
  claim every pair in result { @holds(pair.1) and rounded.fits(pair.1) }
  claim every book: Isbn {
    if @holds(book) and rounded.fits(book) {
      any pair in result { pair.1 == book }
    }
  }

  (least, most) = rounded.bounds()
  from = @by_cell_value.partition_point(pair => pair.0 < least)
  to = @by_cell_value.partition_point(pair => pair.0 <= most)
  @by_cell_value[from..to]
}
