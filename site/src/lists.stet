// Sorts the entries into the books to borrow, the books to request and those that need another
// look.
import json { Json }
import ./catalog { Catalog }
import ./entries { Entry }
import ./isbn { Isbn }

pub type Decision = approved(book: Isbn) | typed(book: Isbn) | set_aside
pub Decision is Json

// What the reader has decided, by each entry's id.
pub type Decisions = Map<Text, Decision>

// Each book has the entries that name it. Since a book is a key, it can't be listed twice.
pub type Books = Map<Isbn, List<Entry>>

pub data Lists { borrow: Books, request: Books, doubtful: List<Entry> }

pub fn sort(entries: [Entry], decisions: Decisions, catalog: Catalog) -> Lists {
  claim every book: Isbn {
    result.borrow.has(book) == (catalog.holds(book) and is_wanted(book, entries, decisions))
  }

  claim every book: Isbn {
    result.request.has(book) == (not catalog.holds(book) and is_wanted(book, entries, decisions))
  }

  // Nobody is told both to borrow a book and to ask for it.
  claim every book, _ in result.borrow { not result.request.has(book) }

  // No entry goes missing, unless the reader set it aside herself.
  claim every entry in entries {
    match book_of(entry, decisions) {
      some(book) => result.borrow.has(book) or result.request.has(book)
      none => result.doubtful.has(entry) or decisions.get(entry.id) == :set_aside
    }
  }

  // A book takes its title from the entries under it, so those are just the ones that name it.
  claim is_filed_rightly(result.borrow, entries, decisions)
  claim is_filed_rightly(result.request, entries, decisions)

  claim result.doubtful == entries.filter(
    entry => entry.number is not :intact(_, _) and decisions.get(entry.id) is none
  )

  var borrow: Books = Map(), request: Books = Map()
  for at, entry in entries {
    invariant every book: Isbn {
      borrow.has(book) == (catalog.holds(book) and is_wanted(book, entries[..at], decisions))
    }

    invariant every book: Isbn {
      request.has(book) == (not catalog.holds(book) and is_wanted(book, entries[..at], decisions))
    }

    invariant is_filed_rightly(borrow, entries[..at], decisions)
    invariant is_filed_rightly(request, entries[..at], decisions)

    book = book_of(entry, decisions) else continue
    edit books = if catalog.holds(book) { borrow } else { request }
    books.get_or_insert(book, []).push(entry)
  }

  doubtful =
    entries.filter(entry => entry.number.intact_book() is none and not decisions.has(entry.id))
  Lists { borrow, request, doubtful }
}

// Returns the saved decisions that count. Only a holding can vouch that a rounded number's lost
// digits were zeros, so an approval that says so lapses without one.
pub fn in_force(saved: Decisions, entries: [Entry], catalog: Catalog) -> Decisions {
  claim every id: Text {
    spec has_lapsed = any entry in entries {
      entry.id == id and has_unvouched_zeros(entry, saved, catalog)
    }

    result.get(id) == (if has_lapsed { none } else { saved.get(id) })
  }

  var decisions = saved
  for entry in entries {
    if has_unvouched_zeros(entry, saved, catalog) { _ = decisions.swap_remove(entry.id) }
  }

  decisions
}

fn has_unvouched_zeros(entry: Entry, decisions: Decisions, catalog: Catalog) -> Bool {
  entry.number is :rounded(rounded)
    and decisions.get(entry.id) is some(:approved(book))
    and rounded.book_if_filled() == book
    and not catalog.holds(book)
}

pub fn book_of(entry: Entry, decisions: Decisions) -> Isbn? {
  // A damaged number never becomes a book unless the reader has had her say.
  claim if entry.number is not :intact(_, _) and not decisions.has(entry.id) { result is none }

  match decisions.get(entry.id) {
    some(:approved(book) | :typed(book)) => book
    some(:set_aside) => none
    none => entry.number.intact_book()
  }
}

spec fn is_wanted(book: Isbn, entries: [Entry], decisions: Decisions) -> Bool {
  any entry in entries { names(entry, book, decisions) }
}

spec fn is_filed_rightly(books: Books, entries: [Entry], decisions: Decisions) -> Bool {
  every book, named in books {
    named == entries.filter(entry => names(entry, book, decisions))
  }
}

// An entry names a book if the reader chose that for it, or its number is intact and she let it be.
spec fn names(entry: Entry, book: Isbn, decisions: Decisions) -> Bool {
  decisions.get(entry.id) == :approved(book)
    or decisions.get(entry.id) == :typed(book)
    or (not decisions.has(entry.id) and entry.number is :intact(_, written) and written == book)
}
