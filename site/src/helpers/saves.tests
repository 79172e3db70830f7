// Writes a save into the browser's storage, and reads back what the page has saved there.
import json { Json }
import test_tabs { BrowserTab }
import ../rules/captains { Captain }
import ../rules/desk { Desk }
import ../rules/game { Chronicle, Move }
import ../words/instructions

pub const storage_key = "letters-from-kilwa"

// A save as the first version of the page wrote it, with the usual letters on the desk.
pub fn save_of(chronicle: Chronicle) -> Text { "\{\"chronicle\": {json.encode(chronicle)}}" }

// An open page takes this for another tab's save. Unless `is_heard`, it misses the news of it.
pub fn put_save(tab: BrowserTab, text: Str, is_heard: Bool = true) {
  tab.store(:local, storage_key, text, is_heard: is_heard)
}

pub fn saved_text(tab: BrowserTab) -> Text {
  tab.stored(:local, storage_key) else panic("nothing is saved")
}

data SavedDesk { desk: Desk }
SavedDesk is Json

// The letter that the browser has saved for a captain.
pub fn saved_letter(tab: BrowserTab, captain: Captain) -> List<Text> {
  json.decode<SavedDesk>(saved_text(tab)).desk.letter(captain).map(instructions.clause_text)
}

data SavedChronicle { chronicle: Chronicle }
SavedChronicle is Json

pub fn saved_moves(tab: BrowserTab) -> List<Move> {
  json.decode<SavedChronicle>(saved_text(tab)).chronicle.moves
}
