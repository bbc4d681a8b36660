import test_tabs { BrowserTab, css, open_tab }

pub fn open_with(reading: Str, holdings: Str) -> BrowserTab {
  tab = open_tab("/")
  paste_over(tab, "Reading list text", reading)
  paste_over(tab, "Library holdings text", holdings)
  tab
}

pub fn paste_over(tab: BrowserTab, field: Str, text: Str) {
  tab.type(field, "")
  tab.paste(field, text)
}

// Returns how many need another look, how many there are to borrow and how many to request.
pub fn counts(tab: BrowserTab) -> Text { tab.texts(css(".count")).join(" ") }

pub fn open_shelf(tab: BrowserTab, name: Str) { tab.click(css(".shelf.{name}")) }

pub fn copy_of(tab: BrowserTab, shelf: Str) -> Text? {
  open_shelf(tab, shelf)
  tab.click("Copy list")
  open_shelf(tab, "doubtful")
  tab.copied()
}
