// The figures are those of the first game, unless a test names another seed.
import random { Rng }
import ../helpers/games { before_tenth_sailing, first_seed, usual_sailing, usual_years }
import ../helpers/letters { likely_letter, lingering_letter }
import ./clauses { Clause, Months }
import ./game { Game, replay }
import ./models { Model }
import ./plain_ocean { Deed, PlainOcean, deeds_in }
import ./ports { Port }

const usual = Commission { captain: :baraka, stake: 900, letter: Model.cambay_cloth.letter() }
const lingering = Commission { ..usual, letter: lingering_letter() }
const kanji = Commission { captain: :kanji, stake: 1200, letter: Model.malacca.letter() }

fn trials_in(game: Game, commission: Commission, seed: Int = first_seed) -> List<Trial> {
  Past(seed, game.house).trials(commission)
}

fn gains(trials: [Trial]) -> List<Int?> {
  trials.map(trial => trial.voyage().map(voyage => voyage.gain()))
}

fn real_gains(trials: [Trial]) -> List<Int?> {
  trials.map(it => it.real.map(home => home.voyage.gain()))
}

fn thrifty() -> Commission {
  letter = usual.letter[..3] + [Clause { port: :cambay, order: :buy(:cloth, 19) }]
  Commission { ..usual, letter }
}

test "there are no trials in the first year" { expect trials_in(Game(first_seed), usual) == [] }

test "the letter that was really sent gives the voyages that came home" {
  trials = trials_in(replay(usual_years(6)), usual)
  expect trials.map(it => it.april) == [0, 12, 24, 36, 48, 60]
  expect gains(trials) == [749, 634, 473, 432, 597, 504]
  for trial in trials {
    expect trial.outcome is :finished(voyage) and trial.real?.voyage == voyage
  }
}

test "a tight limit meets the prices that each year really had" {
  trials = trials_in(replay(usual_years(6)), thrifty())
  expect gains(trials) == [776, 601, 473, -33, 226, 420]
  expect real_gains(trials) == [749, 634, 473, 432, 597, 504]
}

test "a captain keeps the same place in the order of dealing, whatever the strongbox held" {
  commission = Commission { ..usual, stake: 2000, letter: Model.calicut_porcelain.letter() }
  expect gains(trials_in(replay(usual_years(6)), commission)) == [1721, 1981, 1543, 1236, 1609, 305]
}

test "a trial stops short of a port whose news is too old, and finishes once more has come" {
  var game = replay(usual_years(2))
  game.play(:hire(:kanji))
  trials = trials_in(game, kanji)
  expect gains(trials) == [1231, none] and real_gains(trials) == [none, none]
  expect calendar.date(game.house.news.of(:malacca).month) == "December 1405"

  :unfinished(entries, passages) = trials[1].outcome else panic("the trial finished")
  last = entries[entries.size - 1]
  expect last.choice.step == :sail(:malacca) and last.situation.port() == :calicut
  expect calendar.date(last.situation.month()) == "July 1406"
  expect passages.map(it => it.to) == [Port.calicut]

  game.play(usual_sailing(game))
  expect gains(trials_in(game, kanji)) == [1231, 1251, 114]
  expect real_gains(trials_in(game, kanji)) == [none, none, 114]
}

test "a ship that would leave today makes its choice, but its passage isn't told" {
  trials = trials_in(replay(usual_years(2)), lingering)
  expect gains(trials) == [696, none]
  expect trials[0].outcome is :finished(voyage)
    and voyage.passages[0].left == 12
    and calendar.date(voyage.situation.month()) == "January 1407"

  :unfinished(entries, passages) = trials[1].outcome else panic("the trial finished")
  last = entries[entries.size - 1]
  expect last.choice.step == :sail(:cambay) and last.situation.month() == 24
  expect Fortune { seed: first_seed }.weather(:kilwa, 24) == :storm and passages == []
}

test "a captain who was really away has no trial, whatever the trial of the year before" {
  zuhura = Commission { captain: :zuhura, stake: 1100, letter: Model.calicut_porcelain.letter() }
  var game = Game(first_seed)
  game.play(:sail([lingering, zuhura]))
  game.play(:sail([Commission { ..zuhura, stake: 1200 }]))
  for (commission, gain) in [(lingering, 696), (usual, 749)] {
    trials = trials_in(game, commission)
    expect gains(trials) == [gain, none] and real_gains(trials) == [696, none]
    expect trials[1].outcome == :away
  }
}

test "the tally gives the average, the worst and how often each clause was followed" {
  game = replay(usual_years(6))
  expect tally(trials_in(game, usual), 4)
    == Tally { finished: 6, average: 564, worst: 432, followed: [6, 6, 6, 6] }
  expect tally(trials_in(game, thrifty()), 4)
    == Tally { finished: 6, average: 410, worst: -33, followed: [6, 6, 6, 4] }
}

test "an unfinished trial counts for nothing, not even for the clauses that it followed" {
  trials = trials_in(replay(usual_years(2)), lingering)
  expect tally(trials, 5)
    == Tally { finished: 1, average: 696, worst: 696, followed: [1, 1, 1, 1, 1] }
  expect tally(trials[1..], 5) is none and tally([], 5) is none
}

test "an average loss is rounded down, and not toward zero" {
  idle = Commission { ..usual, letter: [usual.letter[1]] }
  trials = trials_in(replay(usual_years(6)), idle)

  // The ship goes empty to Cambay and back. Its losses come to 561, or 93.5 a year.
  expect gains(trials) == [-60, -54, -54, -54, -54, -285]
  expect tally(trials, 1)?.average == -94
}

// Three captains, in any order, each of whom may stay in port. The stakes are as large as the house
// can meet, so that the ships move each other's prices.
fn any_game(seed: Int, years: Int, edit dice: Rng) -> Game {
  var game = Game(seed)
  for _ in 0..years {
    if game.house.can_hire(:kanji) and dice.chance(0.3) { game.play(:hire(:kanji)) }
    var ready = game.house.in_harbor().filter(_ => dice.chance(0.8))
    dice.shuffle(edit ready)
    game.play(:sail(ready.map(captain => Commission {
      captain,
      stake: game.house.coin / ready.size,
      letter: any_letter(edit dice),
    })))
  }

  game
}

// Some of these keep a ship at Kilwa into the next April, whether or not it then leaves.
fn any_letter(edit dice: Rng) -> List<Clause> {
  wait = Clause { port: :kilwa, order: :wait(12) }
  match dice.below(6) {
    0 => [wait] + Model.all[dice.below(Model.all.size)].letter()
    1 | 2 => Model.all[dice.below(Model.all.size)].letter()
    else => likely_letter(edit dice)
  }
}

// What a trial tells, lot by lot, and whether it finished. It's none if the captain was away. This
// goes by README.md's rules, plays the whole game again, and calls none of the game's rules.
fn plain_trial(seed: Int, house: House, april: Int, tried: Commission) -> (List<Deed>, Bool)? {
  var real = PlainOcean(seed), ocean = PlainOcean(seed)
  for month in 0..max(april + 26, house.month()) {
    is_away = ocean.ships.any(it => it.commission.captain == tried.captain and not it.is_finished)
    if month == april and is_away { return none }

    var is_to_add = month == april
    for venture in house.ventures {
      if venture.began != month { continue }
      real.launch(venture.commission)
      if venture.commission.captain != tried.captain or month < april {
        ocean.launch(venture.commission)
      } else if month == april {
        ocean.launch(tried)
        is_to_add = false
      }
    }

    if is_to_add { ocean.launch(tried) }
    ocean.pass_month()
    if month < house.month() { real.pass_month() }
  }

  ship = ocean.ships.last_where(it => it.commission.captain == tried.captain)
    else panic("the ship wasn't sent")
  latest = real.dates[Int(Port.kilwa)]
  for at, deed in ship.deeds {
    if Port.all.any(port => deed.dates[Int(port)] > latest[Int(port)]) {
      return (ship.deeds[..at], false)
    }
  }

  (ship.deeds, true)
}

fn told(outcome: Outcome) -> (List<Entry>, List<Passage>) {
  match outcome {
    :away => ([], [])
    :unfinished(entries, passages) => (entries, passages)
    :finished(voyage) => (voyage.journal, voyage.passages)
  }
}

fn compare_with_model(seed: Int, house: House, tried: Commission) {
  for trial in Past(seed, house).trials(tried) {
    (entries, passages) = told(trial.outcome)
    found = if trial.outcome == :away {
      none
    } else {
      some((deeds_in(entries), trial.outcome is :finished(_)))
    }

    expect found == plain_trial(seed, house, trial.april, tried)

    // The passages are just those between one choice and the next.
    var crossings = List<(Port, Int, Port, Int)>()
    for at in 1..entries.size {
      (from, to) = (entries[at - 1].situation, entries[at].situation)
      if from.port() != to.port() {
        crossings.push((from.port(), from.month(), to.port(), to.month()))
      }
    }

    expect passages.map(it => (it.from, it.left, it.to, it.landed)) == crossings
  }
}

test "trials go, and stop, just as a plain model's do" (seed: u32) {
  set_time_limit(120s)
  var dice = random.new(seed)
  house = any_game(seed, 1 + dice.below(3), edit dice).house
  captain = Captain.all[dice.below(4)]
  tried = Commission { captain, stake: dice.below(4000), letter: any_letter(edit dice) }
  compare_with_model(seed, house, tried)
}

test "a plain model gives the same trials in the tenth year of a game with six ships" {
  set_time_limit(120s)
  chronicle = before_tenth_sailing()
  house = replay(chronicle).house
  expect house.month() == 108
  compare_with_model(chronicle.seed, house, Commission {
    ..kanji,
    captain: each(:baraka, :ramisht),
  })
}

test "any letter and stake that were really sent give just the voyage that came home" (seed: u32) {
  set_time_limit(120s)
  var dice = random.new(seed)
  house = any_game(seed, 3, edit dice).house
  past = Past(seed, house)
  for home in house.homecomings() {
    trial = past.trials(home.voyage.commission)[home.voyage.began / 12]
    expect trial.outcome == :finished(home.voyage) and trial.real == home
    expect home.voyage.gain() == home.settlement.paid_to_house() - home.voyage.commission.stake
  }
}

// Zuhura goes to Malacca only if gold has risen, which it really didn't. In a trial Baraka buys
// some before she deals, and then he waits at Calicut until she brings the news of Malacca.
fn game_of_hearsay(
  seed: Int,
  months_to_wait: Months,
  her_last_clauses: List<Clause> = [],
) -> (Game, Commission) {
  var game = Game(seed)
  gold = game.house.news.of(:kilwa).scene.prices.gold
  letter = [
    Clause { port: :kilwa, condition: :price(:gold, :above, gold), order: :sail(:malacca) },
    Clause { port: :malacca, order: :sail(:calicut) },
  ] + her_last_clauses

  idle = Commission { ..usual, letter: [] }
  game.play(:sail([idle, Commission { captain: :zuhura, stake: 100, letter }]))
  wait = Clause { port: :calicut, order: :wait(months_to_wait) }
  (game, Commission { ..usual, letter: Model.calicut_porcelain.letter() + [wait] })
}

test "hearing of a port too soon ends a trial, even where the news is fresh enough" {
  (game, tried) = game_of_hearsay(5, 5)
  known = game.house.news
  expect known.of(:calicut).month == 9 and known.of(:malacca).month == -2

  // She lands in month 8, with Malacca's news of month 6.
  :unfinished(entries, _) =
    trials_in(game, tried, seed: 5)[0].outcome else panic("the trial finished")
  last = entries[entries.size - 1]
  expect (last.situation.port(), last.situation.month(), last.choice.step) == (:calicut, 7, :wait)
  compare_with_model(5, game.house, tried)
}

test "a ship that would land today with fresher news than Kilwa's is unfinished" {
  (game, tried) = game_of_hearsay(16, 5)
  voyage = sail_again(Past(16, game.house).aprils[0], tried, game.house)
  expect voyage.stage == :finished and voyage.situation.month() == game.house.month()

  :unfinished(entries, passages) =
    trials_in(game, tried, seed: 16)[0].outcome else panic("it finished")
  expect entries[entries.size - 1].choice.step == :sail(:kilwa)
  expect passages.map(it => it.to) == [Port.calicut]
}

test "another ship sails when it really did, even if the trial has kept it from home" {
  (begun, tried) =
    game_of_hearsay(5, 12, her_last_clauses: [Clause { port: :calicut, order: :wait(12) }])
  var game = copy begun
  game.play(:sail([Commission { ..tried, captain: :zuhura }]))
  game.play(:sail([]))
  game.play(:sail([]))
  expect gains(trials_in(game, tried, seed: 5))[0] is not none
  compare_with_model(5, game.house, tried)
}
