// What a save holds, and which saves can be read.
import json { Json }
import ./rules/desk { Desk }
import ./rules/game { Chronicle, replay }

// Everyone's first game has the same winds. It opens on a year in which the model letters do well,
// and has pirates later on.
pub const first_game = Saved { chronicle: Chronicle { seed: 1438 } }

// The editions of the rules that this page can replay. A change to any price, choice or payment
// makes a new edition.
pub type Edition = Int where it == 1

// The defaults say what an older save meant by leaving a field out, so they never change.
pub data Saved {
  edition: Edition = 1,
  chronicle: Chronicle = Chronicle { seed: 1402 },
  desk: Desk = Desk {},
}

pub Saved is Json

// A save opens whole or not at all.
pub fn read_save(text: Str) -> Saved? {
  saved = try json.try_decode<Saved>(text)
  _ = replay(saved.chronicle) catch _ { return none }
  saved
}
