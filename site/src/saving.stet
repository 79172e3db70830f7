// Keeps the game in the browser's storage, and decides what happens when that goes wrong.
// views/save_notices.stet tells the player.
import storage
import ./draft_history
import ./passing
import ./save_format { Saved, first_game, read_save }

pub type Status =
  // The game on the page is the one that's saved, or else nothing has been saved yet.
  | sound
  // The latest save failed. The game goes on, and the next save that works has all of it. But if
  // another tab saves meanwhile, this one goes on failing, so as not to erase that save.
  | unsaved
  // The saved text can't be read, so the page has the first game in its place. The text stays where
  // it is until that game is saved, and the slot then keeps it under another key.
  | unreadable
  // That first game has been changed, but saving it failed. So it goes on, as an unsaved one does.
  | unreadable_and_unsaved

table status_of(is_unreadable: Bool, has_failed: Bool) -> Status {
  false | false => :sound
  false | true  => :unsaved
  true  | false => :unreadable
  true  | true  => :unreadable_and_unsaved
}

// This goes up when the game is replaced, by a new one or by another tab.
pub var games_replaced = 0

live slot = storage.slot(
  "letters-from-kilwa",
  first_game,
  from_text: read_save,
  shows_notice: false,
  on.outside_change: forget_replaced_game(),
)

pub live status = status_of(@slot.is_unreadable, @slot.has_failed)

// When another tab writes a save that can't be read, the slot goes on holding the game that it had,
// and reports no outside change. So that game is replaced and forgotten here.
pub live current = if @status == :unreadable { first_game } else { @slot.value }

task notice_unreadable_save {
  run while @status == :unreadable

  forget_replaced_game()
}

// Drops all that the page kept of the game outside its save.
fn forget_replaced_game() {
  @games_replaced += 1
  draft_history.clear()
  passing.skip()
}

// Changes the game, and saves it. Returns none if this finds that the save has become unreadable.
// It then changes nothing, so that the player is told before the save is replaced.
pub fn change<R: Owned>(make_change: pure fn(edit Saved) -> R) -> R? {
  status_shown = @status
  @slot.read_again()
  if @status == :unreadable {
    if status_shown != :unreadable { return none }
    @slot.set(first_game)
  }

  @slot.change(make_change)
}

// Saves another game in place of whatever is there, even if another tab has just written that.
pub fn replace_game(saved: Saved) {
  @slot.set(saved)
  forget_replaced_game()
}
