// Finds the numbers to request that the library hasn't got, though it may well have the book.
import ./catalog { Catalog }
import ./entries { Entry }
import ./guesses { Guess }
import ./isbn { Isbn }
import ./lists { Decisions }

pub type Lead = held(Guess) | unreadable_holding(line: Size) | replaced_by(book: Isbn)

// `named` has the entries that this is about, and `id` is the first one's.
pub data NearMiss { key id: Text, named: List<Entry>, lead: Lead }

pub fn find(entries: [Entry], decisions: Decisions, catalog: Catalog) -> List<NearMiss> {
  // The key is the book that an entry asked for, and the one that it's listed under.
  var groups = Map<(Isbn, Isbn), List<Entry>>()
  for entry in entries {
    listed = lists.book_of(entry, decisions) else continue
    groups.get_or_insert((entry.number.intact_book() else listed, listed), []).push(entry)
  }

  var misses = List<NearMiss>()
  for (asked, listed), named in groups {
    // A replacement is reported whatever the holdings now say, so that it can always be undone.
    found: Lead? = if asked == listed {
      lead_for(listed, named, catalog)
    } else {
      :replaced_by(listed)
    }

    if found is some(lead) { misses.push(NearMiss { id: named[0].id, named, lead }) }
  }

  misses
}

fn lead_for(book: Isbn, named: [Entry], catalog: Catalog) -> Lead? {
  if catalog.holds(book) { return none }
  for entry in named {
    if guesses.for_entry(as_repaired(entry, book), catalog).first() is some(guess) {
      return :held(guess)
    }

    if catalog.rows_titled(entry.label).first() is some(row) {
      return :unreadable_holding(row.line)
    }
  }

  none
}

// The reader has settled what a damaged number was, so the guesses at its digits no longer matter.
fn as_repaired(entry: Entry, book: Isbn) -> Entry {
  if entry.number is :intact(_, _) { entry } else { Entry { ..entry, number: :intact(book, book) } }
}
