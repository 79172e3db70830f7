// Opens the page in a tab, plays it, and reads it back.
import test_tabs { BrowserTab, css, open_blank_tab, open_tab }
import ../rules/game { Chronicle }
import ./saves { put_save, save_of, storage_key }

pub fn open_save(text: Str) -> BrowserTab {
  tab = open_blank_tab()
  put_save(tab, text)
  tab.visit("/")
  tab
}

// Opens a saved game that has no moves yet.
pub fn open_game(seed: Int) -> BrowserTab { open_save(save_of(Chronicle { seed })) }

pub fn open_orders(seed: Int) -> BrowserTab {
  tab = open_game(seed)
  tab.click("Orders")
  tab
}

// Opens the page with nothing saved, so that it starts the game of `first_seed` by itself.
pub fn open_first_game(browser: Str = "tab") -> BrowserTab {
  tab = open_tab("/", browser: browser)
  expect tab.stored(:local, storage_key) is none
  tab
}

// Joins the game that the test's other tabs have saved.
pub fn open_another_tab() -> BrowserTab { open_tab("/") }

// Types in a field, and then leaves it.
pub fn enter(tab: BrowserTab, field: Str, text: Str) {
  tab.type(field, text)
  tab.press("tab")
}

// Sets some words of a clause, which is added if it's one past the end of the letter.
pub fn write(tab: BrowserTab, number: Int, words: [(Str, Str)]) {
  if number > tab.count(css(".letter .sentence")) { tab.click("Add a clause") }
  for (field, typed) in words { enter(tab, "Clause {number} {field}", typed) }
}

// Replaces the letter on the desk with a model letter, or with another captain's.
pub fn copy_letter(tab: BrowserTab, name: Str) {
  tab.click("Copy from…")
  tab.click(name)
}

pub fn sail_a_year(tab: BrowserTab) {
  tab.click("Send the fleet")
  tab.click("Seal and sail")
  tab.click("Skip to April")
}

// The year, the strongbox, the coin at sea and the house's worth.
pub fn house_figures(tab: BrowserTab) -> List<Text> { tab.texts(css(".masthead dd")) }

// The table of prices, row by row, so Kilwa's three come first.
pub fn prices(tab: BrowserTab) -> List<Text> { tab.texts(css(".markets .price")) }

// Neither the page nor this part of it has to be scrolled sideways.
pub fn fits_sideways(tab: BrowserTab, part: Str) -> Bool {
  not tab.overflows_horizontally(css("html")) and not tab.overflows_horizontally(css(part))
}
