// Opens the page in a tab, plays it, and reads it back.
import json { Json }
import test_tabs { BrowserTab, css, open_blank_tab }
import ../rules/captains { Captain }
import ../rules/desk { Desk }
import ../rules/game { Chronicle, Move }
import ../words/instructions

pub const storage_key = "letters-from-kilwa"

data SavedDesk { desk: Desk }
SavedDesk is Json

// The letter that the browser has saved for a captain.
pub fn saved_letter(tab: BrowserTab, captain: Captain) -> List<Text> {
  text = tab.stored(:local, storage_key) else panic("nothing is saved")
  json.decode<SavedDesk>(text).desk.letter(captain).map(instructions.clause_text)
}

data SavedChronicle { chronicle: Chronicle }
SavedChronicle is Json

pub fn saved_moves(tab: BrowserTab) -> List<Move> {
  text = tab.stored(:local, storage_key) else panic("nothing is saved")
  json.decode<SavedChronicle>(text).chronicle.moves
}

// Types in a field, and then leaves it.
pub fn enter(tab: BrowserTab, field: Str, text: Str) {
  tab.type(field, text)
  tab.press("tab")
}

// A save as the first version of the page wrote it, with the usual letters on the desk.
pub fn save_of(chronicle: Chronicle) -> Text { "\{\"chronicle\": {json.encode(chronicle)}}" }

pub fn open_save(text: Str) -> BrowserTab {
  tab = open_blank_tab()
  tab.store(:local, storage_key, text)
  tab.visit("/")
  tab
}

// Most of the tests' figures were worked out on seed 1402. A second tab joins the first one's game.
pub fn open_game() -> BrowserTab {
  tab = open_blank_tab()
  if tab.stored(:local, storage_key) is none {
    tab.store(:local, storage_key, save_of(Chronicle { seed: 1402 }))
  }

  tab.visit("/")
  tab
}

pub fn open_orders() -> BrowserTab {
  tab = open_game()
  tab.click("Orders")
  tab
}

pub fn open_first_orders() -> BrowserTab {
  tab = open_save(save_of(Chronicle { seed: 1438 }))
  tab.click("Orders")
  tab
}

// Sets some words of a clause, which is added if it's one past the end of the letter.
pub fn write(tab: BrowserTab, number: Int, words: [(Str, Str)]) {
  if number > tab.count(css(".letter .sentence")) { tab.click("Add a clause") }
  for (field, typed) in words { enter(tab, "Clause {number} {field}", typed) }
}

pub fn sail_a_year(tab: BrowserTab) {
  tab.click("Send the fleet")
  tab.click("Seal and sail")
  tab.click("Skip to April")
}

// The year, the strongbox, the coin at sea and the house's worth.
pub fn house_figures(tab: BrowserTab) -> List<Text> { tab.texts(css(".masthead dd")) }

// Neither the page nor this part of it has to be scrolled sideways.
pub fn fits_sideways(tab: BrowserTab, part: Str) -> Bool {
  not tab.overflows_horizontally(css("html")) and not tab.overflows_horizontally(css(part))
}
