// The letters and stakes that the player is still working on, which bind nobody until they're
// sealed.
import json { Json }
import ./captains { Captain }
import ./clauses { Clause }
import ./house { House }
import ./models { Model }
import ./shares { Coins }
import ./voyage { Commission }

// The id stays with a clause while it's dragged to a new place.
pub data Line { key id: Int, clause: Clause }

pub data Stake { captain: Captain, coins: Coins }

// `wishes` are the stakes that the player asked for, with the latest first. If there isn't coin for
// them all, the older ones give way.
pub data Desk { drafts: Map<Captain, List<Line>> = Map(), wishes: List<Stake> = [] }
pub Desk is Json

table first_model(captain: Captain) -> Model {
  :baraka or :mithqal => :cambay_cloth
  :zuhura or :nadim   => :calicut_porcelain
  :kanji              => :malacca
  :ramisht            => :coasting
}

pub fn lines_of(letter: [Clause]) -> List<Line> {
  List.filled_by(letter.size, id => Line { id, clause: letter[id] })
}

pub fn Desk.lines(self, captain: Captain) -> List<Line> {
  @drafts.get(captain) else lines_of(first_model(captain).letter())
}

pub fn Desk.letter(self, captain: Captain) -> List<Clause> {
  @lines(captain).map(line => line.clause)
}

pub fn Desk.wish(edit self, captain: Captain, coins: Coins) {
  @wishes.retain(wish => wish.captain != captain)
  @wishes.insert(0, Stake { captain, coins })
}

// Stakes all the coin, in proportion to the holds of the ships in harbor.
pub fn Desk.divide_by_hold(edit self, house: House) {
  var coin = house.coin, holds = house.in_harbor().sum(captain => captain.hold)
  for captain in house.in_harbor() {
    share = coin * captain.hold / holds
    @wish(captain, share)
    coin -= share
    holds -= captain.hold
  }
}

// Meets each wish in turn, for as long as the coin lasts.
fn grant(wishes: [Stake], coin: Coins) -> List<Stake> {
  claim result.sum(stake => stake.coins) == min(coin, wishes.sum(wish => wish.coins))
  claim result.size == wishes.size
  claim every at, stake in result {
    stake.captain == wishes[at].captain and stake.coins <= wishes[at].coins
  }

  var stakes = List<Stake>(), left = coin
  for wish in wishes {
    invariant left == coin - stakes.sum(it => it.coins)

    coins = min(wish.coins, left)
    stakes.push(Stake { captain: wish.captain, coins })
    left -= coins
  }

  stakes
}

// What each captain in harbor would be given. One who has never had a stake asks for 30 dinars for
// each lot of the hold.
pub fn Desk.stakes(self, house: House) -> List<Stake> {
  claim result.sum(stake => stake.coins) <= house.coin

  ready = house.in_harbor()
  newcomers = ready.filter(captain => not @wishes.any(wish => wish.captain == captain))
  wishes = @wishes.filter(wish => ready.has(wish.captain))
    + newcomers.map(captain => Stake { captain, coins: captain.hold * 30 })

  grant(wishes, house.coin).sorted_by(stake => Int(stake.captain))
}

// What would be sent if the letters were sealed now. A captain with no stake stays in harbor.
pub fn Desk.commissions(self, house: House) -> List<Commission> {
  // Each captain is sent with the letter that was written for that captain.
  claim every commission in result { commission.letter == @letter(commission.captain) }

  if not house.is_sailing_season() { return [] }
  @stakes(house).filter(stake => stake.coins > 0).map(stake => Commission {
    captain: stake.captain,
    stake: stake.coins,
    letter: @letter(stake.captain),
  })
}
