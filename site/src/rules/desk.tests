import random
import ../helpers/games { ten_years }
import ../helpers/letters { likely_letter }
import ./game { Chronicle, Game, Move, replay }

fn coins(desk: Desk) -> List<Int> { desk.stakes(Game(1).house).map(stake => stake.coins) }

test "the latest stake is met first, and the others come back when it's lowered" {
  var desk = Desk {}
  expect coins(desk) == [900, 1100]
  desk.wish(:zuhura, 1700)
  expect coins(desk) == [300, 1700]
  desk.wish(:zuhura, 500)
  expect coins(desk) == [900, 500]
  desk.wish(:baraka, 9000)
  expect coins(desk) == [2000, 0]
  expect desk.commissions(Game(1).house).map(it => it.captain) == [Captain.baraka]
}

test "dividing by hold stakes every coin" {
  var desk = Desk {}
  desk.divide_by_hold(Game(1).house)
  expect coins(desk) == [857, 1143]
}

test "the house accepts all that the desk sends, each with its own letter and stake" (
  wishes: List<(Captain, u16)>,
  letters: List<(Captain, List<Clause>)>,
) {
  // The saved game has all six ships at home for its last sailing.
  saved = ten_years()
  var game = replay(Chronicle { ..saved, moves: saved.moves[..saved.moves.size - 2] })
  expect game.house.month() == 108 and game.house.in_harbor().size == 6

  var desk = Desk {}
  for (captain, coins) in wishes { desk.wish(captain, coins) }
  for (captain, letter) in letters { desk.drafts[captain] = lines_of(letter) }
  (stakes, earlier) = (desk.stakes(game.house), game.house.ventures.size)
  game.play(:sail(desk.commissions(game.house)))

  sent = game.house.commissions()[earlier..]
  expect sent.map(it => Stake { captain: it.captain, coins: it.stake })
    == stakes.filter(stake => stake.coins > 0)
  for commission in sent {
    if letters.last_where(it => it.0 == commission.captain) is some((_, letter)) {
      expect commission.letter == letter
    }
  }
}

// The page buys a ship if the house can, and otherwise sends whatever the desk gives.
test "any game that's played from the desk opens again as it was, up to its last ship" (seed: u32) {
  var dice = random.new(seed), desk = Desk {}, game = Game(seed), moves = List<Move>()
  while not game.house.is_closed() {
    captain = Captain.all[dice.below(Captain.all.size)]
    desk.wish(captain, dice.below(3000))
    if dice.chance(0.5) { desk.drafts[captain] = lines_of(likely_letter(edit dice)) }

    move: Move = if game.house.can_hire(captain) {
      :hire(captain)
    } else {
      :sail(desk.commissions(game.house))
    }

    game.play(move)
    moves.push(move)
  }

  saved = json.encode(Chronicle { seed, moves })
  expect replay(json.decode<Chronicle>(saved)).house == game.house
}
