import ./clauses { Clause }
import ./desk { Desk }
import ./game { Game }
import ./models { Model }
import ./ports { Port }

// The ticket's cases are all on the first game.
const seed = 1438

const usual = Commission { captain: :baraka, stake: 900, letter: Model.cambay_cloth.letter() }
const kanji = Commission { captain: :kanji, stake: 1200, letter: Model.malacca.letter() }

fn send_as_usual(edit game: Game) { game.play(:sail(Desk {}.commissions(game.house))) }

fn after_usual_years(years: Int) -> Game {
  var game = Game(seed)
  for _ in 0..years { send_as_usual(edit game) }
  game
}

fn trials_in(game: Game, commission: Commission) -> List<Trial> {
  Past(seed, game.house).trials(commission)
}

fn gains(trials: [Trial]) -> List<Int?> {
  trials.map(trial => if trial.outcome is :finished(voyage) { some(voyage.gain()) } else { none })
}

fn real_gains(trials: [Trial]) -> List<Int?> { trials.map(it => it.real.map(home => home.gain())) }

fn thrifty() -> Commission {
  letter = usual.letter[..3] + [Clause { port: :cambay, order: :buy(:cloth, 19) }]
  Commission { ..usual, letter }
}

fn lingering() -> Commission {
  var letter = usual.letter
  letter.insert(1, Clause { port: :kilwa, order: :wait(12) })
  Commission { ..usual, letter }
}

test "there are no trials in the first year" { expect trials_in(Game(seed), usual) == [] }

test "the letter that was really sent gives the voyages that came home" {
  trials = trials_in(after_usual_years(6), usual)
  expect trials.map(it => it.april) == [0, 12, 24, 36, 48, 60]
  expect gains(trials) == [749, 634, 473, 432, 597, 504]
  for trial in trials {
    expect trial.outcome is :finished(voyage) and trial.real?.voyage == voyage
  }
}

test "a tight limit meets the prices that each year really had" {
  trials = trials_in(after_usual_years(6), thrifty())
  expect gains(trials) == [776, 601, 473, -33, 226, 420]
  expect real_gains(trials) == [749, 634, 473, 432, 597, 504]
}

test "a captain keeps the same place in the order of dealing, whatever the strongbox held" {
  commission = Commission { ..usual, stake: 2000, letter: Model.calicut_porcelain.letter() }
  expect gains(trials_in(after_usual_years(6), commission)) == [1721, 1981, 1543, 1236, 1609, 305]
}

test "a trial stops short of a port whose news is too old, and finishes once more has come" {
  var game = after_usual_years(2)
  game.play(:hire(:kanji))
  trials = trials_in(game, kanji)
  expect gains(trials) == [1231, none] and real_gains(trials) == [none, none]
  expect calendar.date(game.house.news.of(:malacca).month) == "December 1405"

  :unfinished(entries, passages) = trials[1].outcome else panic("the trial finished")
  last = entries[entries.size - 1]
  expect last.choice.step == :sail(:malacca) and last.situation.port() == :calicut
  expect calendar.date(last.situation.month()) == "July 1406"
  expect passages.map(it => it.to) == [Port.calicut]

  send_as_usual(edit game)
  expect gains(trials_in(game, kanji)) == [1231, 1251, 114]
  expect real_gains(trials_in(game, kanji)) == [none, none, 114]
}

test "a ship that would leave today makes its choice, but its passage isn't told" {
  trials = trials_in(after_usual_years(2), lingering())
  expect gains(trials) == [696, none]
  expect trials[0].outcome is :finished(voyage)
    and voyage.passages[0].left == 12
    and calendar.date(voyage.situation.month()) == "January 1407"

  :unfinished(entries, passages) = trials[1].outcome else panic("the trial finished")
  last = entries[entries.size - 1]
  expect last.choice.step == :sail(:cambay) and last.situation.month() == 24
  expect Fortune { seed }.weather(:kilwa, 24) == :storm and passages == []
}

test "a captain who was really away has no trial, whatever the trial of the year before" {
  zuhura = Commission { captain: :zuhura, stake: 1100, letter: Model.calicut_porcelain.letter() }
  var game = Game(seed)
  game.play(:sail([lingering(), zuhura]))
  game.play(:sail([Commission { ..zuhura, stake: 1200 }]))
  for (commission, gain) in [(lingering(), 696), (usual, 749)] {
    trials = trials_in(game, commission)
    expect gains(trials) == [gain, none] and real_gains(trials) == [696, none]
    expect trials[1].outcome == :away
  }
}
