// What the reader has pasted and decided, and all that follows from it.
import storage
import widgets/toasts
import ./catalog { Catalog }
import ./columns { Columns, Heading, Role }
import ./entries { Entry, Source }
import ./example
import ./listing
import ./lists { Decision, Decisions }
import ./twins
import ./zeros

data Work {
  reading: Text,
  holdings: Text,
  reading_columns: Columns = [],
  holdings_columns: Columns = [],
  decisions: Decisions = Map(),
}

data Replacement { before: Work, notice: Text }

// The next Undo waits this long, so that a double click doesn't press it too.
const double_click_time = 500ms

var undoable: List<Replacement> = []

// The holdings may be long, so they're saved apart from what changes often.
live saved_reading =
  storage.slot("reading", Text(example.reading), on.outside_change: withdraw_undo())

live saved_holdings =
  storage.slot("holdings", Text(example.holdings), on.outside_change: withdraw_undo())

// These are empty until the reader makes a choice for the list's present heading.
live saved_reading_columns =
  storage.slot<Columns>("reading_columns", [], on.outside_change: withdraw_undo())

live saved_holdings_columns =
  storage.slot<Columns>("holdings_columns", [], on.outside_change: withdraw_undo())

live saved_decisions =
  storage.slot("decisions", Map<Text, Decision>(), on.outside_change: withdraw_undo())

pub live reading_text = @saved_reading.value
pub live holdings_text = @saved_holdings.value

pub live reading_heading = columns.heading_of(@reading_text, @saved_reading_columns.value)
pub live holdings_heading = columns.heading_of(@holdings_text, @saved_holdings_columns.value)

pub live reading = entries.read(@reading_text, heading: @reading_heading)
pub live holdings = Catalog(@holdings_text, @holdings_heading)
pub live decisions = lists.in_force(@saved_decisions.value, @reading, @holdings)
pub live damaged = @reading.filter(entry => entry.number.intact_book() is none)
pub live sorted = lists.sort(@reading, @decisions, @holdings)
pub live to_borrow = listing.rows(@sorted.borrow, @decisions, @holdings)
pub live to_request = listing.rows(@sorted.request, @decisions, @holdings)

pub fn set_reading(text: Str) {
  if is_new_work(text, @reading_text) { withdraw_undo() }
  kept = decisions_after(text)
  if kept.size < @saved_decisions.value.size { @saved_decisions.set(kept) }
  @saved_reading.set(text)
  forget_stale_choices()
}

fn decisions_after(text: Str) -> Decisions {
  twins.after_edit(@saved_decisions.value, @reading, @reading_text, text)
}

pub fn set_holdings(text: Str) {
  if is_new_work(text, @holdings_text) { withdraw_undo() }
  @saved_holdings.set(text)
  forget_stale_choices()
}

fn forget_stale_choices() {
  forget_if_stale(@saved_reading_columns, @reading_heading)
  forget_if_stale(@saved_holdings_columns, @holdings_heading)
}

// A list's choices start afresh when its heading changes, even if that's later changed back.
fn forget_if_stale(saved: storage.slot<Columns>, heading: Heading?) {
  if not saved.value.is_empty() and heading?.columns != saved.value { saved.set([]) }
}

pub fn choose(list: Source, column: Size, role: Role) {
  withdraw_undo()
  match list {
    :reading_list => save_choice(@saved_reading_columns, @reading_heading, column, role)
    :holdings => save_choice(@saved_holdings_columns, @holdings_heading, column, role)
  }
}

fn save_choice(saved: storage.slot<Columns>, heading: Heading?, column: Size, role: Role) {
  if heading is some(found) { saved.set(columns.choose(found.columns, column, role)) }
}

// Someone who presses Tab to reach Undo types a tab in the box that she's in.
fn is_new_work(text: Str, was: Str) -> Bool { text.trim() != was.trim() }

pub fn decide(about: [Entry], decision: Decision) {
  withdraw_undo()
  @saved_decisions.change(decisions => {
    for entry in about { decisions[entry.id] = decision }
  })
}

pub fn undecide(about: [Entry]) {
  withdraw_undo()
  @saved_decisions.change(decisions => {
    for entry in about { _ = decisions.swap_remove(entry.id) }
  })
}

pub fn clear() {
  replace_work(Work { reading: "", holdings: "" }, "Cleared both lists.")
}

pub fn load_example() {
  replace_work(Work { reading: example.reading, holdings: example.holdings }, "Loaded the example.")
}

pub fn replace_reading(text: Str) {
  work = Work { ..current_work(), reading: text, decisions: decisions_after(text) }
  replace_work(work, "Replaced the reading list.")
}

pub fn replace_holdings(text: Str) {
  replace_work(Work { ..current_work(), holdings: text }, "Replaced the holdings.")
}

pub fn restore_zeros_in_holdings() {
  restored = zeros.restore(@holdings_text, @holdings_heading)
  replace_work(Work { ..current_work(), holdings: restored }, "Put the zeros back in the holdings.")
}

// Offers to undo this replacement, and then each that came straight before it.
action replace_work(work: Work, notice: Text) {
  restart if running

  @undoable.push(Replacement { before: current_work(), notice })
  save(work)
  while copy @undoable.last() is some(last) {
    if not await toasts.show_with_button(last.notice, "Undo") { break }
    save(last.before)
    _ = @undoable.pop()
    await sleep(double_click_time)
  }

  @undoable.clear()
}

// Every other change calls this, so that an Undo can't erase newer work.
fn withdraw_undo() {
  replace_work.stop()
  @undoable.clear()
}

fn current_work() -> Work {
  Work {
    reading: @reading_text,
    holdings: @holdings_text,
    reading_columns: @saved_reading_columns.value,
    holdings_columns: @saved_holdings_columns.value,
    decisions: @saved_decisions.value,
  }
}

fn save(work: Work) {
  @saved_reading.set(work.reading)
  @saved_holdings.set(work.holdings)
  @saved_reading_columns.set(work.reading_columns)
  @saved_holdings_columns.set(work.holdings_columns)
  @saved_decisions.set(work.decisions)
  forget_stale_choices()
}
