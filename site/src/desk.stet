// What the reader has pasted and decided, and all that follows from it.
import storage
import widgets/toasts
import ./catalog { Catalog }
import ./entries { Entry }
import ./example
import ./listing
import ./lists { Decision, Decisions }
import ./zeros

data Work { reading: Text, holdings: Text, decisions: Decisions = Map() }

// The holdings may be long, so they're saved apart from what changes often.
live saved_reading =
  storage.slot("reading", Text(example.reading), on.outside_change: replace_work.stop())

live saved_holdings =
  storage.slot("holdings", Text(example.holdings), on.outside_change: replace_work.stop())

live saved_decisions =
  storage.slot("decisions", Map<Text, Decision>(), on.outside_change: replace_work.stop())

pub live reading_text = @saved_reading.value
pub live holdings_text = @saved_holdings.value
pub live decisions = @saved_decisions.value

pub live reading = entries.read(@reading_text)
pub live holdings = Catalog(@holdings_text)
pub live damaged = @reading.filter(entry => entry.number.intact_book() is none)
pub live sorted = lists.sort(@reading, @decisions, @holdings)
pub live to_borrow = listing.rows(@sorted.borrow, @decisions, @holdings)
pub live to_request = listing.rows(@sorted.request, @decisions, @holdings)

pub fn set_reading(text: Str) {
  replace_work.stop()
  @saved_reading.set(text)
}

pub fn set_holdings(text: Str) {
  replace_work.stop()
  @saved_holdings.set(text)
}

pub fn decide(about: [Entry], decision: Decision) {
  replace_work.stop()
  @saved_decisions.change(decisions => {
    for entry in about { decisions[entry.id] = decision }
  })
}

pub fn undecide(about: [Entry]) {
  replace_work.stop()
  @saved_decisions.change(decisions => {
    for entry in about { _ = decisions.swap_remove(entry.id) }
  })
}

pub fn clear() {
  replace_work(Work { reading: "", holdings: "" }, "Cleared both lists.")
}

pub fn load_example() {
  replace_work(Work { reading: example.reading, holdings: example.holdings }, "Loaded the example.")
}

pub fn replace_reading(text: Str) {
  replace_work(Work { ..current_work(), reading: text }, "Replaced the reading list.")
}

pub fn replace_holdings(text: Str) {
  replace_work(Work { ..current_work(), holdings: text }, "Replaced the holdings.")
}

pub fn restore_zeros_in_holdings() {
  restored = zeros.restore(@holdings_text)
  replace_work(Work { ..current_work(), holdings: restored }, "Put the zeros back in the holdings.")
}

// Every other change stops this action, which takes its Undo away before that can erase newer work.
action replace_work(work: Work, notice: Text) {
  restart if running

  before = current_work()
  save(work)
  if await toasts.show_with_button(notice, "Undo") { save(before) }
}

fn current_work() -> Work {
  Work { reading: @reading_text, holdings: @holdings_text, decisions: @decisions }
}

fn save(work: Work) {
  @saved_reading.set(work.reading)
  @saved_holdings.set(work.holdings)
  @saved_decisions.set(work.decisions)
}
