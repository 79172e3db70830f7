// The game in progress, and what the player can do to it. Every change is saved at once.
import ./draft_history
import ./passing
import ./rules/captains { Captain }
import ./rules/desk { Line }
import ./rules/game { Chronicle, Move, replay }
import ./rules/shares { Coins }
import ./rules/trials { Past }
import ./rules/voyage { Voyage }
import ./save_format { Saved }
import ./saving

live chronicle = saving.current.chronicle
pub live moves_made = @chronicle.moves.size
live current = replay(@chronicle) catch _ { panic("the save has a move that was refused") }

// While a year is being watched, the whole page shows the month that it has reached.
pub live house = passing.house else @current.house
pub live is_planning = @house.is_sailing_season() and not passing.is_under_way
pub live is_over = @house.is_closed() and not passing.is_under_way
pub live drafts = saving.current.desk
pub live stakes = @drafts.stakes(@house)
pub live commissions = @drafts.commissions(@house)
live rehearsals = if @is_planning { @current.rehearse(@commissions) } else { [] }

pub fn stake_of(captain: Captain) -> Coins {
  @stakes.first_where(stake => stake.captain == captain)?.coins else 0
}

// This is none for a captain who isn't about to sail.
pub fn rehearsal_of(captain: Captain) -> Voyage? {
  @rehearsals.first_where(voyage => voyage.commission.captain == captain)
}

// This plays the whole game again, so keep it for as long as it's needed.
pub fn past() -> Past { Past(@chronicle.seed, @house) }

pub fn set_stake(captain: Captain, coins: Coins) {
  _ = saving.change(saved => saved.desk.wish(captain, coins))
}

fn save_lines(captain: Captain, lines: List<Line>) {
  _ = saving.change(saved => saved.desk.drafts[captain] = lines)
}

pub fn set_lines(captain: Captain, lines: List<Line>) {
  before = @drafts.lines(captain)
  if lines == before { return }
  draft_history.record(captain, before)
  save_lines(captain, lines)
}

pub fn undo_change(captain: Captain) {
  var lines = @drafts.lines(captain)
  draft_history.step_back(captain, edit lines)
  save_lines(captain, lines)
}

pub fn divide_by_hold() {
  books = @house
  _ = saving.change(saved => saved.desk.divide_by_hold(books))
}

// A move that was chosen before another tab moved on is dropped, and then this is false.
fn play(move: Move) -> Bool {
  // One move that the house refuses would make the whole save unreadable, so it has to fail here.
  var scratch = copy @current
  scratch.play(move)

  seen = @chronicle
  saving.change(saved => saved.chronicle.record(move, seen)) else false
}

pub fn can_hire(captain: Captain) -> Bool { @is_planning and @house.can_hire(captain) }

pub fn hire(captain: Captain) {
  if can_hire(captain) { _ = play(:hire(captain)) }
}

// The year is saved before it's watched, so a reload can't take back a sealed letter.
pub fn sail() {
  if passing.is_under_way { return }
  (before, sent) = (@current, @commissions)
  if play(:sail(sent)) { passing.watch(before, sent) }
}

// With the same winds, every price and storm comes again just as it did.
pub fn start_again(has_same_winds: Bool) {
  seed = if has_same_winds { @chronicle.seed } else { Random.below(1_000_000_000) }
  saving.replace_game(Saved { chronicle: Chronicle { seed } })
}
