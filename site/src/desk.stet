// What the reader has pasted and decided, and all that follows from it.
import ./catalog { Catalog }
import ./entries { Entry }
import ./example
import ./listing
import ./lists { Decision, Decisions }

pub var reading_text: Text = example.reading
pub var holdings_text: Text = example.holdings
pub var decisions: Decisions = Map()

pub live reading = entries.read(@reading_text)
pub live holdings = Catalog(@holdings_text)
pub live damaged = @reading.filter(entry => entry.number.intact_book() is none)
pub live sorted = lists.sort(@reading, @decisions, @holdings)
pub live to_borrow = listing.rows(@sorted.borrow, @decisions, @holdings)
pub live to_request = listing.rows(@sorted.request, @decisions, @holdings)

pub fn set_reading(text: Str) { @reading_text = text }

pub fn set_holdings(text: Str) { @holdings_text = text }

pub fn decide(about: [Entry], decision: Decision) {
  for entry in about { @decisions[entry.id] = decision }
}

pub fn undecide(about: [Entry]) {
  for entry in about { _ = @decisions.swap_remove(entry.id) }
}
