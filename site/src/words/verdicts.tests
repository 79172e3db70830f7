import random
import ../helpers/games { old_seed, voyage_of }
import ../helpers/letters { likely_letter }
import ../rules/clauses { Clause, Condition, Order, Side }
import ../rules/models { Model }
import ../rules/plain_ocean { PlainOcean, Reading }
import ../rules/ports { Port }

// Baraka's first letter takes gold to Cambay, and brings home 30 lots of cloth in January.
fn postscript(port: Port?, order: Order, condition: Condition = :always) -> Text {
  letter = Model.cambay_cloth.letter() + [Clause { port, condition, order }]
  verdict(voyage_of(old_seed, letter), 4).text
}

test "a clause that's meant for the homecoming is told that the letter has no force there" {
  too_late = "We were home by then, where the letter has no more force."
  expect postscript(:kilwa, :sell(:cloth, 60)) == too_late
  expect postscript(:kilwa, :sell(:cloth, 10)) == too_late
  expect postscript(:kilwa, :wait(2), condition: :wind(:kaskazi)) == too_late
  expect postscript(:kilwa, :wait(2), condition: :cargo(:cloth, :above, 0)) == too_late
}

test "a clause for Kilwa that would have done nothing at the homecoming keeps its own reason" {
  expect postscript(:kilwa, :sell(:porcelain, 10)) == "I had no porcelain."
  expect postscript(:kilwa, :buy(:gold, 10)) == "Gold cost 59, above your 10."
  expect postscript(:kilwa, :wait(2), condition: :purse(:above, 5000))
    == "My purse held 900 dinars."
}

test "a captain who bought cloth in a port doesn't say that there was none to sell" {
  expect postscript(:cambay, :sell(:cloth, 10)) == "I don’t sell what I’ve just bought."
  expect postscript(none, :sell(:cloth, 60)) == "I don’t sell what I’ve just bought."
}

test "a condition that came true isn't blamed for a clause that something else stopped" {
  expect postscript(:cambay, :buy(:porcelain, 200), condition: :cargo(:cloth, :above, 29))
    == "The hold was full."
  expect postscript(:cambay, :wait(2), condition: :wind(:kaskazi))
    == "I had already waited 3 months."
}

// Baraka's 15 lots of gold fetch from 71 down to 67, and 68 when there are 4 left.
test "the readings between two lots count as much as any others" {
  expect postscript(:cambay, :buy(:porcelain, 200), condition: :cargo(:cloth, :above, 28))
    == "Clause 4 came first."
  expect postscript(:cambay, :sell(:gold, 90), condition: :cargo(:gold, :below, 5))
    == "Gold fetched 68, below your 90."
}

test "a line says when the reason for passing over a clause changed during its lots" {
  first = Clause { port: :cambay, condition: :cargo(:gold, :below, 5), order: :sell(:gold, 90) }
  letter = [first] + Model.cambay_cloth.letter()
  expect journal.passed_over(letter, voyage_of(old_seed, letter).journal[2]) == [
    (0, "I carried 15 lots of gold. After 11 lots: Gold fetched 68, below your 90."),
    (1, "It was for another port."),
    (2, "It was for another port."),
  ]
}

test "a clause that missed by one says so, and doesn't quote the first figure of the voyage" {
  expect postscript(none, :buy(:cloth, 17)) == "Cloth cost 18, above your 17."
  expect postscript(:cambay, :sail(:calicut), condition: :cargo(:cloth, :above, 30))
    == "I carried 30 lots of cloth."
}

// Cloth was 18 when the ship came to Cambay, and the captain's own buying raised it.
test "an order for the best market quotes the time that another port came nearest to being better" {
  expect postscript(:cambay, :sail_where(:cloth, :cheapest))
    == "No port was cheaper, of those that the wind allowed. Cloth was 20 here, and by my news 29 at Calicut."
}

test "no reason in the margin is contradicted by the journal" (seed: u16) {
  var dice = random.new(seed)
  voyage = voyage_of(seed, likely_letter(edit dice))
  for position, clause in voyage.commission.letter {
    text = verdict(voyage, position).text
    calls = voyage.journal
      .flat_map(entry => entry.readings())
      .filter(here => clause.port is none or clause.port == here.port())

    expect text.starts_with("I never called") == calls.is_empty()
    if clause.order is :sell(good, _) and text == "I had no {good.name}." {
      expect calls.all(here => here.cargo.of(good) == 0)
    }

    if text.starts_with("We were home") { expect calls.any(here => here.has_returned()) }
  }
}

fn eased_bound(side: Side, bound: Int, slack: Int) -> Int {
  if side == :above { max(0, bound - slack) } else { bound + slack }
}

// The clause as a player would rewrite it, with each of its numbers easier to meet.
fn eased(clause: Clause, slack: Int) -> Clause {
  condition: Condition = match clause.condition {
    :price(good, side, bound) => :price(good, side, eased_bound(side, bound, slack))
    :cargo(good, side, bound) => :cargo(good, side, eased_bound(side, bound, slack))
    :purse(side, bound) => :purse(side, eased_bound(side, bound, slack * 20))
    :heard_price(port, good, side, bound) =>
      :heard_price(port, good, side, eased_bound(side, bound, slack))
    else => clause.condition
  }

  order: Order = match clause.order {
    :buy(good, limit) => :buy(good, eased_bound(:below, limit, slack))
    :sell(good, limit) => :sell(good, eased_bound(:above, limit, slack))
    else => clause.order
  }

  Clause { ..clause, condition, order }
}

test "the margin points to the word that needs changing, and by how little" (seed: u16) {
  var dice = random.new(seed)
  voyage = voyage_of(seed, Model.coasting.letter() + likely_letter(edit dice))
  for position, clause in voyage.commission.letter {
    text = verdict(voyage, position).text
    chances = voyage.journal
      .flat_map(entry => entry.readings())
      .filter(here => clause.obstacle(here) is not some(:voyage_over | :other_port))
      .filter(here => not (clause.order is :sell(good, _) and here.cargo.of(good) == 0))

    quoted = chances.first_where(
      here => clause.obstacle(here) is some(it) and journal.excuse(clause, it, here) == text
    ) else continue

    // A condition is only blamed if it never came true.
    blamed = clause.obstacle(quoted)
    misses = chances.filter(here => clause.obstacle(here) == blamed)
    if blamed == :condition_unmet { expect misses.size == chances.size }

    // A change that's too small for the figure that's quoted wouldn't have helped anywhere.
    for slack in 1..60 {
      easier = eased(clause, slack)
      if easier.obstacle(quoted) != blamed { break }
      expect misses.count(here => easier.obstacle(here) != blamed) == 0
    }
  }
}

// A voyage that trades in long runs of lots, and each reading of its letter by the plain model.
fn voyage_with_readings(seed: Int) -> (Voyage, List<Reading>) {
  var dice = random.new(seed), model = PlainOcean(seed)
  letter = likely_letter(edit dice).filter(clause => clause.condition != :always)
    + Model.coasting.letter()
    + likely_letter(edit dice)

  voyage = voyage_of(seed, letter)
  model.launch(voyage.commission)
  while not model.ships[0].is_finished { model.pass_month() }
  (voyage, model.ships[0].readings)
}

fn only_blames_condition(text: Str) -> Bool {
  openings = ["Cloth was", "Gold was", "Porcelain was", "I carried", "My purse", "My news"]
  openings.any(opening => text.starts_with(opening)) and not text.contains(". ")
}

test "the margin is true of every reading of the letter, lot by lot" (seed: u16) {
  (voyage, readings) = voyage_with_readings(seed)
  for position, clause in voyage.commission.letter {
    Verdict { was_followed, text } = verdict(voyage, position)
    expect was_followed == readings.any(it => it.followed == position)
    if was_followed { continue }

    if readings.last_where(it => it.applying.has(position))?.followed is some(first) {
      expect text == "Clause {first + 1} came first."
    } else {
      expect not text.contains("came first")
    }

    // An order to sell is judged where its good was aboard.
    loaded = readings.filter(it => clause.order is :sell(good, _) and it.cargo[Int(good)] > 0)
    chances = if clause.order is :sell(..) { loaded } else { readings }
    if only_blames_condition(text) { expect not chances.any(it => it.met.has(position)) }
  }
}

test "a journal's line doesn't only blame a condition that came true during its lots" (seed: u16) {
  (voyage, readings) = voyage_with_readings(seed)
  var start = 0
  for entry in voyage.journal {
    run = readings[start..start + max(1, entry.lots())]
    start += run.size
    for (position, text) in journal.passed_over(voyage.commission.letter, entry) {
      if only_blames_condition(text) { expect not run.any(it => it.met.has(position)) }
    }
  }
}
