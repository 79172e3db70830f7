// A game joins the house to the ocean, which it keeps private. Only news and returning ships get
// from one to the other.
import json { Json }
import ./calendar
import ./captains { Captain }
import ./fortune { Fortune }
import ./house { House, Venture }
import ./ocean { Ocean }
import ./voyage { Commission, Voyage }

pub type Game { pub readonly house: House, ocean: Ocean }
  // Each ship carries the very letter and stake that the house has in its books.
  claim @ocean.commissions() == @house.commissions()
  // The house has a voyage's journal and its purse as soon as it has ended, and never before.
  claim @ocean.voyages.size == @house.ventures.size
  claim every number, venture in @house.ventures { is_booked(venture, @ocean.voyages[number]) }
  // The house knows what's known in Kilwa this month, and no more.
  claim @house.news == @ocean.news_at(:kilwa)
  // Whatever its letter says, every ship is home and settled within 25 months.
  claim every venture in @house.ventures {
    if venture.is_away() { @house.month() - venture.began < 25 }
  }

spec fn is_booked(venture: Venture, voyage: Voyage) -> Bool {
  voyage.commission == venture.commission
    and voyage.began == venture.began
    and match venture.homecoming {
      some(home) => home.voyage == voyage and voyage.stage == :finished
      none => voyage.stage != :finished
    }
}

pub fn Game.new(seed: Int) -> Game {
  claim result.house.fleet == [Captain.baraka, :zuhura] and result.house.ventures.is_empty()
  claim result.house.month() == 0

  ocean = Ocean(Fortune { seed })
  Game { house: House(ocean.news_at(:kilwa)), ocean }
}

// The house can't buy that ship, send that captain, or go on once its books are closed.
pub data Refused {}

pub fn Game.hire(edit self, captain: Captain) {
  claim @ocean.commissions() == old @ocean.commissions()

  if not @house.can_hire(captain) { fail Refused {} }
  @house.hire(captain)
}

pub fn Game.send(edit self, commission: Commission) {
  // A captain who is away can't be given anything new, and no earlier letter is ever changed.
  claim if old @house.is_away(commission.captain) { identical(self, old self) }
  claim @ocean.commissions() == old @ocean.commissions()
    or @ocean.commissions() == old @ocean.commissions() + [commission]

  if not @house.send(commission) { fail Refused {} }
  @ocean.launch(commission)
}

pub fn Game.pass_month(edit self) {
  claim @house.month() == old @house.month() + 1 and @house.fleet == old @house.fleet
  claim @ocean.commissions() == old @ocean.commissions()

  @ocean.pass_month()
  for position, voyage in @ocean.voyages {
    if voyage.stage == :finished { @house.welcome(position, voyage) }
  }

  @house.read_news(@ocean.news_at(:kilwa))
}

pub fn Game.rehearse(self, commissions: [Commission]) -> List<Voyage> {
  @ocean.rehearse(commissions)
}

// A move either buys a captain's ship, or sends out a fleet and lets a year go by.
pub type Move = hire(Captain) | sail(List<Commission>)

// A game is saved as its seed and its moves, from which everything else follows.
pub data Chronicle { seed: Int, moves: List<Move> = [] }
pub Chronicle is Json

// Adds a move that was chosen while looking at the game `seen`, unless that has since moved on.
pub fn Chronicle.record(edit self, move: Move, seen: Chronicle) -> Bool {
  // The past is only ever added to, and a move is never played in a year that it wasn't meant for.
  claim result == (old self == seen)
  claim @seed == old @seed and @moves == if result { old @moves + [move] } else { old @moves }

  if self != seen { return false }
  @moves.push(move)
  true
}

spec fn is_allowed(move: Move, house: House) -> Bool {
  not house.is_closed() and match move {
    :hire(captain) => house.can_hire(captain)
    :sail(sent) => sent.sum(it => it.stake) <= house.coin and every at, commission in sent {
      house.is_sailing_season()
        and house.fleet.has(commission.captain)
        and not house.is_away(commission.captain)
        and every earlier in 0..at { sent[earlier].captain != commission.captain }
    }
  }
}

// If one ship of a sailing is refused, those before it have already been sent.
pub fn Game.play(edit self, move: Move) {
  // A move is made in full, unless it's against the rules.
  claim succeeds == is_allowed(move, old @house)
  claim if succeeds {
    @house.fleet == old @house.fleet + ships_bought(move)
      and @ocean.commissions() == old @ocean.commissions() + letters_sent(move)
      and @house.month() == old @house.month() + if move is :sail(_) { 12 } else { 0 }
  }

  // Whatever the player does, every letter that has been sent stays as it was.
  spec sent = old @ocean.commissions()
  claim @ocean.commissions().size >= sent.size and @ocean.commissions()[..sent.size] == sent

  // Whatever the letters say, the year comes to an end.
  claim terminates

  if @house.is_closed() { fail Refused {} }
  match move {
    :hire(captain) => @hire(captain)
    :sail(commissions) => {
      spec before = @house
      for at, commission in commissions {
        invariant @house.coin == before.coin - commissions[..at].sum(it => it.stake)
        invariant every captain: Captain {
          @house.is_away(captain)
            == (before.is_away(captain) or commissions[..at].any(it => it.captain == captain))
        }

        @send(commission)
      }

      for _ in 0..calendar.months_in_year { @pass_month() }
    }
  }
}

spec fn ships_bought(move: Move) -> [Captain] {
  if move is :hire(captain) { [captain] } else { [] }
}

spec fn letters_sent(move: Move) -> [Commission] {
  if move is :sail(sent) { sent } else { [] }
}

pub fn replay(chronicle: Chronicle) -> Game {
  // A game opens whole or not at all. It has every ship, letter, stake and year that was saved.
  spec moves = chronicle.moves
  claim if succeeds {
    result.house.fleet == [Captain.baraka, :zuhura] + moves.flat_map(ships_bought)
      and result.house.commissions() == moves.flat_map(letters_sent)
      and result.house.month() == 12 * moves.count(move => move is :sail(_))
  }

  var game = Game(chronicle.seed)
  for at, move in chronicle.moves {
    invariant game.house.fleet == [Captain.baraka, :zuhura] + moves[..at].flat_map(ships_bought)
    invariant game.ocean.commissions() == moves[..at].flat_map(letters_sent)
    invariant game.house.month() == 12 * moves[..at].count(it => it is :sail(_))

    game.play(move)
  }

  game
}
