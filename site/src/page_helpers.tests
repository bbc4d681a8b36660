// The steps that the page tests share. There are three ways to fill a box:
// - `tab.type` goes a key at a time, so the page reads every list on the way. It suits a short one.
// - `empty_and_paste` is quick for any list. Like `type`, it leaves the box empty for a moment,
//   which ends the choices of columns and the decisions on twins.
// - `edit_in_one_step` never empties the box, so use it to test what outlasts an edit.
import test_tabs { BrowserTab, css, open_tab }

pub fn open_with(reading: Str, holdings: Str) -> BrowserTab {
  tab = open_tab("/")
  empty_and_paste(tab, "Reading list text", reading)
  empty_and_paste(tab, "Library holdings text", holdings)
  tab
}

pub fn empty_and_paste(tab: BrowserTab, box: Str, text: Str) {
  tab.type(box, "")
  tab.paste(box, text)
}

pub fn edit_in_one_step(tab: BrowserTab, box: Str, text: Str) {
  tab.press_in(box, "control+a")
  if text.is_empty() { tab.press("backspace") } else { tab.paste(box, text) }
}

// A card and a warning have an Undo too, so this one is found by its toast.
pub fn toast_undo() -> Text { css(".toast button", text: "Undo") }

// Returns how many need another look, how many there are to borrow and how many to request.
pub fn counts(tab: BrowserTab) -> Text { tab.texts(css(".count")).join(" ") }

// A shelf is "doubtful", "borrow" or "request".
pub fn open_shelf(tab: BrowserTab, shelf: Str) { tab.click(css(".shelf.{shelf}")) }

pub fn copy_of(tab: BrowserTab, shelf: Str) -> Text? {
  click_on_shelf(tab, shelf, "Copy list")
  tab.copied()
}

// Downloads a shelf's CSV, and returns its lines below the heading.
pub fn csv_of(tab: BrowserTab, shelf: Str) -> List<Text> {
  earlier = tab.downloads().size
  click_on_shelf(tab, shelf, "Download CSV")
  tab.downloads()[earlier].text().lines()[1..].map(line => Text(line))
}

// Afterward, the same shelf is open as before.
fn click_on_shelf(tab: BrowserTab, shelf: Str, button: Str) {
  was_open = ["doubtful", "borrow", "request"].filter(
    name => tab.count(css("[aria-selected=true] .shelf.{name}")) == 1
  )[0]
  if was_open != shelf { open_shelf(tab, shelf) }
  tab.click(button)
  if was_open != shelf { open_shelf(tab, was_open) }
}
