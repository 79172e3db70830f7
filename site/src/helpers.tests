import json { Json }
import test_tabs { BrowserTab, open_tab }
import ./rules/captains { Captain }
import ./rules/desk { Desk }
import ./words/instructions

pub const storage_key = "letters-from-kilwa"

data SavedDesk { desk: Desk }
SavedDesk is Json

// The letter that the browser has saved for a captain.
pub fn saved_letter(tab: BrowserTab, captain: Captain) -> List<Text> {
  text = tab.stored(:local, storage_key) else panic("nothing is saved")
  json.decode<SavedDesk>(text).desk.letter(captain).map(instructions.clause_text)
}

// Types in a field, and then leaves it.
pub fn enter(tab: BrowserTab, field: Str, text: Str) {
  tab.type(field, text)
  tab.press("tab")
}

pub fn open_orders() -> BrowserTab {
  tab = open_tab("/")
  tab.click("Orders")
  tab
}

pub fn sail_a_year(tab: BrowserTab) {
  tab.click("Send the fleet")
  tab.click("Seal and sail")
  tab.click("Skip to April")
}
