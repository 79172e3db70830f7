// The game in progress, which is saved in the browser after every change.
import json { Json }
import storage
import ./rules/captains { Captain }
import ./rules/desk { Desk, Line }
import ./rules/game { Chronicle, Move, replay }
import ./rules/shares { Coins }

// Everyone's first game has the same winds. It opens on a year in which the model letters do well.
const first_seed = 1402

data Saved { chronicle: Chronicle = Chronicle { seed: first_seed }, desk: Desk = Desk {} }
Saved is Json

// This goes up when the drafts are replaced from elsewhere, after which Undo mustn't reach back.
pub var edition = 0

live store = storage.slot("letters-from-kilwa", Saved {}, on.outside_change: @edition += 1)
live chronicle = @store.value.chronicle
live current = replay(@chronicle)

pub live house = @current.house
pub live drafts = @store.value.desk
pub live stakes = @drafts.stakes(@house)
pub live commissions = @drafts.commissions(@house)

pub fn stake_of(captain: Captain) -> Coins {
  @stakes.first_where(stake => stake.captain == captain)?.coins else 0
}

pub fn set_stake(captain: Captain, coins: Coins) {
  @store.change(saved => saved.desk.wish(captain, coins))
}

pub fn set_lines(captain: Captain, lines: List<Line>) {
  @store.change(saved => saved.desk.drafts[captain] = lines)
}

pub fn divide_by_hold() {
  books = @house
  @store.change(saved => saved.desk.divide_by_hold(books))
}

// A move that was chosen before another tab moved on is dropped.
fn play(move: Move) {
  seen = @chronicle
  @store.change(saved => if saved.chronicle == seen { saved.chronicle.moves.push(move) })
}

pub fn hire(captain: Captain) {
  if @house.can_hire(captain) { play(:hire(captain)) }
}

pub fn sail() { play(:sail(@commissions)) }
