import ./free_line

const holdings = """
  Emma\t0141439580
  Emma (second copy)\t978-0-14-143958-7
  Jane Eyre\t9780141441146
  1984\t9780451524935
  Circe\t9780316556348
  Beloved
  """

test "a book that's listed in both forms is held once, and a damaged number isn't held" {
  catalog = Catalog(holdings)
  expect catalog.book_count() == 3
  expect catalog.row_for("9780141439587")?.line == 1
  expect not catalog.holds("9780316556347")
  expect catalog.damaged.map(row => row.line) == [5]
}

test "a title is found even if its number is no use" {
  catalog = Catalog(holdings)
  expect catalog.rows_titled(free_line.label_of(["emma"])).map(row => row.line) == [1, 2]
  expect catalog.rows_titled(free_line.label_of(["Beloved"])).map(row => row.line) == [6]
  expect catalog.rows_titled(free_line.label_of([each("Jane", "Persuasion", "")])) == []
}

test "the books that fit a rounded number are found by either form" {
  catalog = Catalog(holdings)
  rounded = each(Rounded { kept: "978014", lost: 7 }, Rounded { kept: "14144", lost: 4 })
  expect catalog.books_fitting(rounded, 9) == ["9780141439587", "9780141441146"]
  expect catalog.books_fitting(rounded, 1).size == 1 and catalog.count_fitting(rounded) == 2
  expect Catalog("").count_fitting(rounded) == 0
}

test "no kind of damaged number is held, even one that lost only its zeros" {
  number = each("141439580", "0141439581", "978014143958", "7980141439587", "9.78014143958E+12")
  catalog = Catalog("Emma\t{number}")
  expect catalog.book_count() == 0 and catalog.damaged.map(row => row.written) == [number]
}
