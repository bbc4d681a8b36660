// What the reader has pasted and decided, and all that follows from it.
import ./catalog { Catalog }
import ./entries
import ./example

pub var reading_text: Text = example.reading
pub var holdings_text: Text = example.holdings

pub live reading = entries.read(@reading_text)
pub live holdings = Catalog(@holdings_text)

pub fn set_reading(text: Str) { @reading_text = text }

pub fn set_holdings(text: Str) { @holdings_text = text }
