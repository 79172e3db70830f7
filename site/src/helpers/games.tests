// The games and voyages that the tests' figures come from.
import json
import ../rules/clauses { Clause }
import ../rules/desk { Desk }
import ../rules/game { Chronicle, Game, Move, replay }
import ../rules/voyage { Commission, Voyage }

// The seed of everyone's first game. It's written out here, so that the tests would notice if the
// page began with another.
pub const first_seed = 1438

// The first game's seed in the first version of the page. Most of the tests' figures have it.
pub const old_seed = 1402

// Sends every captain who is home, with the letter and stake that the desk starts with.
pub fn usual_sailing(game: Game) -> Move { :sail(Desk {}.commissions(game.house)) }

// The first game, after this many years in which the player changed nothing.
pub fn usual_years(years: Int) -> Chronicle {
  var game = Game(first_seed), moves = List<Move>()
  for _ in 0..years {
    move = usual_sailing(game)
    game.play(move)
    moves.push(move)
  }

  Chronicle { seed: first_seed, moves }
}

// Baraka's whole voyage, if he's sent alone in the first April with 900 dinars and this letter.
pub fn voyage_of(seed: Int, letter: List<Clause>) -> Voyage {
  sent = Move.sail([Commission { captain: :baraka, stake: 900, letter }])
  replay(Chronicle { seed, moves: [sent, :sail([]), :sail([])] }).house.homecomings()[0].voyage
}

// A whole game, as the first version of the page saved it. It has every captain, condition and
// order of that version, a calm, storms, pirates, losses, and a ship that's still out when the
// tenth year ends.
pub const ten_years_json: Str = embed "../golden/ten_years.json"

pub fn ten_years() -> Chronicle { json.decode<Chronicle>(ten_years_json) }

// That game in its tenth April, when it has the most years to try a letter in.
pub fn before_tenth_sailing() -> Chronicle {
  var chronicle = ten_years()
  while chronicle.moves.count(move => move is :sail(_)) > 9 { _ = chronicle.moves.pop() }
  chronicle
}
