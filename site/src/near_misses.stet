// Finds the valid numbers that the library hasn't got, though it may well have the book.
import ./catalog { Catalog }
import ./entries { Entry }
import ./guesses { Guess }
import ./isbn { Isbn }
import ./lists { Books, Decisions }

pub type Lead = held(Guess) | unreadable_holding(line: Size) | replaced_by(book: Isbn)

// `named` has the entries with this number, of which there's at least one.
pub data NearMiss { key book: Isbn, named: List<Entry>, lead: Lead }

pub fn find(entries: [Entry], decisions: Decisions, catalog: Catalog) -> List<NearMiss> {
  var intact: Books = Map()
  for entry in entries {
    if entry.number.intact_book() is some(book) { intact.get_or_insert(book, []).push(entry) }
  }

  var misses = List<NearMiss>()
  for book, named in intact {
    if lead_for(book, named, decisions, catalog) is some(lead) {
      misses.push(NearMiss { book, named, lead })
    }
  }

  misses
}

fn lead_for(book: Isbn, named: [Entry], decisions: Decisions, catalog: Catalog) -> Lead? {
  // A replacement is reported whatever the holdings now say, so that it can always be undone.
  for entry in named {
    if decisions.get(entry.id) is some(:approved(other)) { return :replaced_by(other) }
  }

  if catalog.holds(book) { return none }
  for entry in named {
    if guesses.for_entry(entry, catalog).first() is some(guess) { return :held(guess) }
    if catalog.rows_titled(entry.label).first() is some(row) {
      return :unreadable_holding(row.line)
    }
  }

  none
}
