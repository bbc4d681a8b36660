const emma: Isbn = "9780141439587"
const circe: Isbn = "9780316556347"

fn lines_of(books: Books) -> List<(Text, List<Size>)> {
  books.map((book, named) => (Text(book), named.map(entry => entry.line)))
}

test "both forms of a number are one book, on the list that suits it" {
  reading = entries.read("0141439580\n0316556343\n978-0-14-143958-7\n9780316556347")
  sorted = sort(reading, Map(), Catalog(each("0141439580", "9780141439587")))
  expect lines_of(sorted.borrow) == [(emma, [1, 3])]
  expect lines_of(sorted.request) == [(circe, [2, 4])]
  expect sorted.doubtful == []
}

test "even an obvious repair waits for approval, entry by entry" {
  reading = entries.read("Emma\t141439580\nEmma\t141439580")
  catalog = Catalog("Emma\t0141439580")
  expect sort(reading, Map(), catalog).doubtful == reading

  var decisions: Decisions = Map()
  decisions[reading[1].id] = :approved(emma)
  sorted = sort(reading, decisions, catalog)
  expect lines_of(sorted.borrow) == [(emma, [2])]
  expect sorted.doubtful == [reading[0]]
}

test "a typed number is listed, and an entry that's set aside isn't" {
  reading = entries.read("Circe\nSnacks")
  var decisions: Decisions = Map()
  decisions[reading[0].id] = :typed(circe)
  decisions[reading[1].id] = :set_aside
  sorted = sort(reading, decisions, Catalog(""))
  expect lines_of(sorted.request) == [(circe, [1])]
  expect sorted.borrow.is_empty() and sorted.doubtful == []
}

test "an approval that fills a rounded number with zeros counts just while that book is held" {
  reading = entries.read("The Blind Assassin,385476000")
  var saved: Decisions = Map()
  saved[reading[0].id] = :approved("9780385476003")
  expect in_force(saved, reading, Catalog("9780385476003")) == saved
  expect in_force(saved, reading, Catalog("0385475721")).size == 0
}
