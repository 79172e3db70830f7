// The game in progress, which is saved in the browser after every change.
import json { Json }
import storage
import ./rules/captains { Captain }
import ./rules/desk { Desk }
import ./rules/game { Chronicle, replay }
import ./rules/shares { Coins }

// Everyone's first game has the same winds. It opens on a year in which the model letters do well.
const first_seed = 1402

data Saved { chronicle: Chronicle = Chronicle { seed: first_seed }, desk: Desk = Desk {} }
Saved is Json

live store = storage.slot("letters-from-kilwa", Saved {})
live chronicle = @store.value.chronicle
live current = replay(@chronicle)

pub live house = @current.house
pub live drafts = @store.value.desk
pub live stakes = @drafts.stakes(@house)

pub fn stake_of(captain: Captain) -> Coins {
  @stakes.first_where(stake => stake.captain == captain)?.coins else 0
}

pub fn set_stake(captain: Captain, coins: Coins) {
  @store.change(saved => saved.desk.wish(captain, coins))
}

pub fn divide_by_hold() {
  books = @house
  @store.change(saved => saved.desk.divide_by_hold(books))
}

pub fn hire(captain: Captain) {
  if @house.can_hire(captain) {
    @store.change(saved => saved.chronicle.moves.push(:hire(captain)))
  }
}
