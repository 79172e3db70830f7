// The game in progress, which is saved in the browser after every change.
import json { Json }
import storage
import extra/undo
import ./passing
import ./rules/captains { Captain }
import ./rules/desk { Desk, Line }
import ./rules/game { Chronicle, Move, replay }
import ./rules/shares { Coins }
import ./rules/trials { Past }
import ./rules/voyage { Voyage }

// Everyone's first game has the same winds. It opens on a year in which the model letters do well,
// and has pirates later on.
const first_seed = 1438
const first_game = Saved { chronicle: Chronicle { seed: first_seed } }

// The editions of the rules that this page can replay. A change to any price, choice or payment
// makes a new edition.
type Edition = Int where it == 1

// The defaults say what an older save meant by leaving a field out, so they never change.
data Saved {
  edition: Edition = 1,
  chronicle: Chronicle = Chronicle { seed: 1402 },
  desk: Desk = Desk {},
}

Saved is Json

// A save opens whole or not at all.
fn read_save(text: Str) -> Saved? {
  saved = try json.try_decode<Saved>(text)
  _ = replay(saved.chronicle) catch _ { return none }
  saved
}

// This goes up when the game is replaced, by a new one or by another tab.
pub var games_replaced = 0

// The earlier versions of each draft. They're kept here so that they outlast its editor.
var histories = Map<Captain, undo.History<List<Line>>>()

live store = storage.slot(
  "letters-from-kilwa",
  first_game,
  from_text: read_save,
  shows_notice: false,
  on.outside_change: start_afresh(),
)

pub live is_save_unreadable = @store.is_unreadable

// If another tab saves while this is true, the slot goes on failing, so as not to erase that save.
pub live has_save_failed = @store.has_failed

// When another tab writes a save that can't be read, the slot goes on holding the game that it had.
// That's set aside for a new one. After a failed save, the slot already holds the new one.
live is_set_aside = @store.is_unreadable and not @store.has_failed
live save = if @is_set_aside { first_game } else { @store.value }
live chronicle = @save.chronicle
pub live moves_made = @chronicle.moves.size
live current = replay(@chronicle) catch _ { panic("the save has a move that was refused") }

// While a year is being watched, the whole page shows the month that it has reached.
pub live house = passing.house else @current.house
pub live is_planning = @house.is_sailing_season() and not passing.is_under_way
pub live is_over = @house.is_closed() and not passing.is_under_way
pub live drafts = @save.desk
pub live stakes = @drafts.stakes(@house)
pub live commissions = @drafts.commissions(@house)
live rehearsals = if @is_planning { @current.rehearse(@commissions) } else { [] }

fn start_afresh() {
  @games_replaced += 1
  @histories.clear()
  passing.skip()
}

task forget_old_game {
  run while @is_set_aside

  start_afresh()
}

// Returns none if this finds that the save has become unreadable. It then changes nothing, so that
// the player is told before the save is replaced.
fn change_save<R: Owned>(make_change: pure fn(edit Saved) -> R) -> R? {
  was_told = @is_set_aside
  @store.read_again()
  if @is_set_aside {
    if not was_told { return none }
    @store.set(first_game)
  }

  @store.change(make_change)
}

pub fn stake_of(captain: Captain) -> Coins {
  @stakes.first_where(stake => stake.captain == captain)?.coins else 0
}

// This is none for a captain who isn't about to sail.
pub fn rehearsal_of(captain: Captain) -> Voyage? {
  @rehearsals.first_where(voyage => voyage.commission.captain == captain)
}

// This plays the whole game again, so keep it for as long as it's needed.
pub fn past() -> Past { Past(@chronicle.seed, @house) }

pub fn set_stake(captain: Captain, coins: Coins) {
  _ = change_save(saved => saved.desk.wish(captain, coins))
}

fn save_lines(captain: Captain, lines: List<Line>) {
  _ = change_save(saved => saved.desk.drafts[captain] = lines)
}

pub fn set_lines(captain: Captain, lines: List<Line>) {
  before = @drafts.lines(captain)
  if lines == before { return }
  @histories.get_or_insert(captain, undo.History<List<Line>>.new()).record(before)
  save_lines(captain, lines)
}

pub fn can_undo(captain: Captain) -> Bool {
  @histories.get(captain) is some(history) and history.can_undo()
}

pub fn undo_change(captain: Captain) {
  var lines = @drafts.lines(captain)
  if edit @histories.get(captain) is some(history) { history.undo(edit lines) }
  save_lines(captain, lines)
}

pub fn divide_by_hold() {
  books = @house
  _ = change_save(saved => saved.desk.divide_by_hold(books))
}

// A move that was chosen before another tab moved on is dropped, and then this is false.
fn play(move: Move) -> Bool {
  // One move that the house refuses would make the whole save unreadable, so each is tried first.
  var trial = copy @current
  trial.play(move)

  seen = @chronicle
  change_save(saved => saved.chronicle.record(move, seen)) else false
}

pub fn can_hire(captain: Captain) -> Bool { @is_planning and @house.can_hire(captain) }

pub fn hire(captain: Captain) {
  if can_hire(captain) { _ = play(:hire(captain)) }
}

// The year is saved before it's watched, so a reload can't take back a sealed letter.
pub fn sail() {
  if passing.is_under_way { return }
  (before, sent) = (@current, @commissions)
  if play(:sail(sent)) { passing.watch(before, sent) }
}

// With the same winds, every price and storm comes again just as it did.
pub fn start_again(has_same_winds: Bool) {
  seed = if has_same_winds { @chronicle.seed } else { Random.below(1_000_000_000) }
  @store.set(Saved { chronicle: Chronicle { seed } })
  start_afresh()
}
