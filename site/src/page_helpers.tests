import test_tabs { BrowserTab, css, open_tab }

pub fn open_with(reading: Str, holdings: Str) -> BrowserTab {
  tab = open_tab("/")
  paste_over(tab, "Reading list text", reading)
  paste_over(tab, "Library holdings text", holdings)
  tab
}

pub fn paste_over(tab: BrowserTab, field: Str, text: Str) {
  tab.type(field, "")
  tab.paste(field, text)
}

// Changes the reading list in one edit, where `type` would delete every line and type it again.
pub fn edit_reading(tab: BrowserTab, text: Str) {
  tab.press_in("Reading list text", "control+a")
  if text.is_empty() { tab.press("backspace") } else { tab.paste("Reading list text", text) }
}

// Returns how many need another look, how many there are to borrow and how many to request.
pub fn counts(tab: BrowserTab) -> Text { tab.texts(css(".count")).join(" ") }

pub fn open_shelf(tab: BrowserTab, name: Str) { tab.click(css(".shelf.{name}")) }

pub fn copy_of(tab: BrowserTab, shelf: Str) -> Text? {
  open_shelf(tab, shelf)
  tab.click("Copy list")
  open_shelf(tab, "doubtful")
  tab.copied()
}
