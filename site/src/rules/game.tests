import random
import ../helpers/games { ten_years }
import ../helpers/letters { likely_letter }
import ./clauses { Clause }
import ./house { closing_month }
import ./plain_ocean { PlainOcean, Ship, deeds_of }
import ./ports { Port, months_between }

const gold_for_cloth: List<Clause> = [
  Clause { port: :kilwa, order: :buy(:gold, 99) },
  Clause { port: :kilwa, order: :sail(:cambay) },
  Clause { port: :cambay, order: :sell(:gold, 1) },
  Clause { port: :cambay, order: :buy(:cloth, 99) },
]

const overstays: List<Clause> = [
  Clause { port: :kilwa, order: :sail(:aden) },
  Clause { port: :aden, order: :wait(12) },
]

fn sailing(captain: Captain, stake: u16, letter: List<Clause>) -> Move {
  :sail([Commission { captain, stake, letter }])
}

test "the house learns nothing of a voyage until the ship is home" {
  var game = Game(1)
  game.send(Commission { captain: :zuhura, stake: 1500, letter: gold_for_cloth })
  for _ in 0..8 { game.pass_month() }
  expect game.house.ventures[0].is_away() and game.house.coin == 500 and game.house.worth() == 2000

  for _ in 0..4 { game.pass_month() }
  home = game.house.ventures[0].homecoming else panic("the ship isn't home")
  expect home.settlement.profit() > 0
  expect game.house.coin == 2000 + home.settlement.house
    and game.house.worths == [2000, game.house.coin]
}

test "a captain who is away can't be sent new orders, but letters may say where the ship was seen" {
  moves = [sailing(:baraka, 300, overstays)]
  var game = replay(Chronicle { seed: 1, moves })
  expect game.house.in_harbor() == [Captain.zuhura]
  expect game.house.last_heard_of(game.house.ventures[0]) is some((:aden, 6..=10))

  expect game.play(sailing(:baraka, 500, gold_for_cloth)) fails Refused {}
  game.play(:sail([]))
  expect game.house.ventures.map(it => it.homecoming?.voyage.commission.letter) == [some(overstays)]
}

test "a stake or a ship that the house can't pay for is refused" {
  var game = Game(1)
  expect game.play(:hire(:ramisht)) fails Refused {}
  game.play(:hire(:kanji))
  for move in [Move.hire(:kanji), sailing(:kanji, 801, []), sailing(:nadim, 1, [])] {
    expect game.play(move) fails Refused {}
  }

  expect game.house.fleet == [Captain.baraka, :zuhura, :kanji]
  expect game.house.coin == 800 and game.house.ventures.is_empty()
}

test "the books close after ten years, but not until the last ship is in" {
  idle = List.filled(9, Move.sail([]))
  var game = replay(Chronicle { seed: 1, moves: idle + [sailing(:baraka, 300, overstays)] })
  expect game.house.month() == closing_month and not game.house.is_closed()

  expect game.play(sailing(:zuhura, 300, gold_for_cloth)) fails Refused {}
  game.play(:sail([]))
  expect game.house.is_closed() and game.house.ventures.size == 1
  expect game.play(:sail([])) fails Refused {}
  expect game.house.month() == closing_month + 12
}

test "each purse goes to someone, and the strongbox gets just the house's part" (
  seed: u16,
  years: List<(Port, u8, List<Clause>)>,
) {
  moves = years[..min(3, years.size)].map(
    ((port, stake, letter)) => sailing(
      :zuhura,
      u16(stake) * 7,
      letter + gold_for_cloth[..1] + [Clause { port: :kilwa, order: :sail(port) }],
    )
  )

  var game = Game(seed)
  for move in moves {
    // If Zuhura is still away, or the stake is too large, the year goes by without a sailing.
    game.play(move) catch _ { game.play(:sail([])) }
  }

  books = game.house
  var coin = 2000
  for venture in books.ventures {
    coin -= venture.commission.stake
    home = venture.homecoming else continue
    paid = home.settlement
    coin += home.voyage.situation.purse - paid.wages - paid.captain - paid.crew - paid.alms
    expect home.voyage.situation.cargo.total() == 0
  }

  expect books.coin == coin
}

// If this fails, the change has rewritten the past of the games that people have saved.
test "a saved game of ten years replays to the same figures as ever" {
  books = replay(ten_years()).house
  expect books.is_closed() and books.month() == 132 and books.coin == 23_879

  // For each voyage, this has the month that it ended, its purse, and what the house made on it.
  expect figures_of(books, :baraka) == [
    (9, 2181, 952), (23, 3194, 1833), (33, 3947, 1861), (57, 2227, 225), (69, 1839, 786),
    (81, 1466, 105), (93, 1304, 505), (107, 3484, 1662), (117, 4702, 2751),
  ]
  expect figures_of(books, :zuhura) == [
    (9, 2351, 758), (21, 2194, 806), (33, 1518, -436), (45, 2118, -354), (59, 2044, -444),
    (69, 2627, 1048), (84, 2220, 285), (93, 2000, 772), (105, 4028, 1569), (117, 2803, 950),
  ]
  expect figures_of(books, :kanji) == [
    (21, 1027, 28), (45, 2956, 604), (57, 2538, 44), (69, 1993, 626), (81, 1707, -61),
    (95, 3729, 1914), (104, 3993, 1551), (129, 3683, 1473),
  ]
  expect figures_of(books, :ramisht)
    == [(72, 2538, 575), (81, 4370, 1073), (93, 3033, 1107), (105, 4826, 1446), (117, 4186, 1325)]
  expect figures_of(books, :mithqal) == [(92, 2531, 705), (107, 5350, 1580), (117, 8378, 3966)]
  expect figures_of(books, :nadim) == [(119, 6641, 1989)]
}

fn figures_of(books: House, captain: Captain) -> List<(Int, Int, Int)> {
  books.homecomings()
    .filter(home => home.voyage.commission.captain == captain)
    .map(home => (home.month(), home.voyage.situation.purse, home.voyage.gain()))
}

// A plain model of the house's books, which calls none of the game's rules.
data PlainGame { ocean: PlainOcean, fleet: List<Captain> = [:baraka, :zuhura] }

fn paid_to_house(ship: Ship) -> Int {
  Commission { captain, stake, .. } = ship.commission
  left = max(0, ship.purse - captain.wages * (ship.due - ship.began))
  if left <= stake { left } else { stake + (left - stake) * (22 - captain.qirats) / 24 }
}

fn PlainGame.away(self) -> List<Commission> {
  @ocean.ships.filter(ship => not ship.is_finished).map(ship => ship.commission)
}

fn PlainGame.coin(self) -> Int {
  repaid = @ocean.ships.filter(ship => ship.is_finished).sum(paid_to_house)
  2000 + repaid - @ocean.ships.sum(ship => ship.commission.stake) - @fleet.sum(it => it.price)
}

fn PlainGame.worth(self) -> Int {
  @coin() + @away().sum(it => it.stake) + @fleet.sum(it => it.price)
}

// Makes as much of a move as the house can, and returns that part.
fn PlainGame.play(edit self, move: Move) -> Move? {
  is_open = @ocean.month < 120
  match move {
    :hire(captain) => {
      if not is_open or @fleet.has(captain) or captain.price > @coin() { return none }
      @fleet.push(captain)
      move
    }
    :sail(commissions) => {
      if not is_open and @away().is_empty() { return none }
      earlier = @ocean.ships.size
      for sent in commissions {
        is_ready = @fleet.has(sent.captain) and not @away().any(it => it.captain == sent.captain)
        if is_open and is_ready and sent.stake <= @coin() { @ocean.launch(sent) }
      }

      for _ in 0..12 { @ocean.pass_month() }
      Move.sail(@ocean.ships[earlier..].map(ship => ship.commission))
    }
  }
}

fn compare_with_model(chronicle: Chronicle) {
  var game = Game(chronicle.seed), model = PlainGame { ocean: PlainOcean(chronicle.seed) }
  for move in chronicle.moves {
    // The game refuses any move that can't be made in full, and goes on with the part that can.
    made = model.play(move)
    if made != move {
      var scratch = copy game
      expect scratch.play(move) fails Refused {}
    }

    if made is some(part) { game.play(part) }
    books = game.house
    expect (books.month(), books.coin, books.worth())
      == (model.ocean.month, model.coin(), model.worth())
    expect books.fleet == model.fleet
    expect books.news.reports.map(report => report.month) == model.ocean.dates[0]
  }

  expect game.house.homecomings().map(home => (deeds_of(home.voyage), home.voyage.gain()))
    == model.ocean.ships
      .filter(ship => ship.is_finished)
      .map(ship => (ship.deeds, paid_to_house(ship) - ship.commission.stake))
}

test "a plain model gives the saved game's figures too" { compare_with_model(ten_years()) }

// On other winds and with some other letters, many of the saved game's moves have to be refused.
test "a whole game keeps the same books as a plain model" (seed: u32) {
  var dice = random.new(seed), moves = ten_years().moves
  for edit move in moves {
    if edit move is :sail(commissions) {
      for edit commission in commissions {
        if dice.chance(0.25) { commission.letter = likely_letter(edit dice) }
      }
    }
  }

  compare_with_model(Chronicle { seed, moves: moves + moves })
}

test "a ship is last heard of at its latest port, and never by another ship's or voyage's news" {
  by_way_of_mogadishu = [
    Clause { port: :kilwa, order: :sail(:mogadishu) },
    Clause { port: :mogadishu, order: :sail(:aden) },
    Clause { port: :aden, order: :wait(12) },
  ]

  var game = Game(1)
  game.send(Commission { captain: :baraka, stake: 300, letter: by_way_of_mogadishu })
  game.send(Commission { captain: :zuhura, stake: 300, letter: gold_for_cloth })
  for _ in 0..12 { game.pass_month() }
  expect game.house.last_heard_of(game.house.ventures[0]) is some((:aden, 6..=10))

  // Zuhura is home, and Cambay's letter still tells of her call there.
  game.send(Commission { captain: :zuhura, stake: 300, letter: gold_for_cloth })
  expect game.house.last_heard_of(game.house.ventures[1]) is some((:cambay, _))
  expect game.house.last_heard_of(game.house.ventures[2]) is none
}

test "the letter book has each report once, and none before a ship could have brought it" {
  book = replay(ten_years()).house.letter_book
  expect book.size == 398
  expect Set.of(book.map(it => (it.report.port, it.report.month))).size == book.size
  expect book.all(it => it.report.month + months_between(it.report.port, :kilwa) <= it.received)
}

test "of two tabs that send the same year's fleet at once, only the first is recorded" {
  seen = Chronicle { seed: 1 }
  var saved = copy seen
  expect saved.record(sailing(:baraka, 300, gold_for_cloth), seen)
  expect not saved.record(sailing(:baraka, 500, overstays), seen)
  expect saved.moves == [sailing(:baraka, 300, gold_for_cloth)]
}
