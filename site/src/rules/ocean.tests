import random
import ../helpers/games { old_seed }
import ../helpers/letters { likely_letter }
import ./captains { Captain }
import ./clauses { Clause }
import ./goods { PerGood }
import ./news { Sighting }
import ./plain_ocean { PlainOcean, deeds_of }

const to_cambay = Clause { port: :kilwa, order: :sail(:cambay) }

fn sail(seed: Int, months: Int, commissions: [Commission]) -> Ocean {
  var ocean = Ocean(Fortune { seed })
  for commission in commissions { ocean.launch(commission) }
  for _ in 0..months { ocean.pass_month() }
  ocean
}

// Whether any chain of ships could leave `from` in the month `left` and be at `to` by `month`. This
// knows about the wind, which the claim on News leaves out.
fn could_arrive(from: Port, left: Int, to: Port, month: Int) -> Bool {
  var reached = Map<Port, Int>()
  reached[from] = left
  for now in left..month {
    for port in Port.all {
      if (reached.get(port) else continue) > now { continue }
      for next in Port.all {
        if can_sail(port, next, now) {
          reached[next] = min(reached.get(next) else 9999, now + ports.months_between(port, next))
        }
      }
    }
  }

  (reached.get(to) else 9999) <= month
}

fn is_honest(news: News, fortune: Fortune) -> Bool {
  news.reports.all(report => {
    truth = fortune.scene(report.port, report.month)
    report.scene.prices == truth.prices
      and report.scene.happening == truth.happening
      and could_arrive(report.port, report.month, news.place, news.month)
  })
}

test "all news was true when it was written, and a ship could have brought it" (
  seed: u16,
  letter: List<Clause>,
  months: u8,
) {
  ocean = sail(seed, months % 30, [
    Commission { captain: :baraka, stake: 900, letter: letter + [to_cambay] },
  ])
  for port in Port.all { expect is_honest(ocean.news_at(port), Fortune { seed }) }
  for entry in ocean.voyages[0].journal { expect is_honest(entry.situation.news, Fortune { seed }) }
}

test "Kilwa doesn't see a ship that's on its way there until it lands" {
  commission = Commission { captain: :baraka, stake: 900, letter: [to_cambay] }
  for month in 0..=10 {
    seen = sail(old_seed, month, [commission]).news_at(:kilwa).of(:kilwa).scene.sightings
    expect seen == if month < 9 { [] } else { [Sighting { captain: :baraka, month: 9 }] }
  }
}

test "wherever a ship is said to have been seen, its journal has it there in that month" (
  seed: u16,
  months: u8,
) {
  var dice = random.new(seed)
  commissions =
    Captain.all.map(captain => Commission { captain, stake: 900, letter: likely_letter(edit dice) })
  (ocean, voyages) = (sail(seed, months % 26, commissions), sail(seed, 31, commissions).voyages)
  known = Port.all.map(port => ocean.news_at(port)) + ocean.voyages.map(it => it.situation.news)
  for report in known.flat_map(news => news.reports) {
    for Sighting { captain, month } in report.scene.sightings {
      expect voyages[Int(captain)].journal.any(
        entry => entry.situation.port() == report.port and entry.situation.month() == month
      )
    }
  }
}

test "whatever the letters say, every ship is home within 25 months" (
  seed: u16,
  first_port: Port,
  fleet: List<(Captain, u16, List<Clause>)>,
) {
  setting_out = Clause { port: :kilwa, order: :sail(first_port) }
  commissions = fleet.map(((captain, stake, letter)) => Commission {
    captain,
    stake,
    letter: letter + [setting_out],
  })

  expect sail(seed, 25, commissions).voyages.all(voyage => voyage.stage == :finished)
}

test "a letter that would shuttle along the coast forever lapses" {
  letter = [
    to_cambay,
    Clause { port: :cambay, order: :sail(:hormuz) },
    Clause { port: none, order: :sail(:cambay) },
  ]
  voyage = sail(1, 24, [Commission { captain: :kanji, stake: 100, letter }]).voyages[0]
  expect voyage.stage == :finished and voyage.situation.month() == 21
}

test "a captain who waits past January misses the monsoon, and is a year late" {
  for (months, home) in [(6, 12), (7, 21)] {
    letter = [to_cambay, Clause { port: :cambay, order: :wait(months) }]
    voyage = sail(1, 24, [Commission { captain: :kanji, stake: 100, letter }]).voyages[0]
    expect voyage.situation.month() == home
  }
}

test "a returning ship brings Kilwa the news of its last port" {
  ocean = sail(1, 9, [Commission { captain: :kanji, stake: 100, letter: [to_cambay] }])
  report = ocean.news_at(:kilwa).of(:cambay)
  expect report.month >= 6 and report.scene.sightings.map(it => it.captain) == [Captain.kanji]
}

test "two ships in one market push up each other's price" {
  letter = [
    Clause { port: :kilwa, condition: :cargo(:gold, :below, 30), order: :buy(:gold, 999) },
    to_cambay,
  ]
  ocean = sail(1, 1, [Captain.baraka, :zuhura].map(captain => Commission {
    captain,
    stake: 5000,
    letter,
  }))

  expect ocean.voyages[1].journal[0].coins() < ocean.voyages[0].journal[0].coins()
}

test "a rehearsal trades at the prices in the old letters, and not at the true ones" {
  ocean = Ocean(Fortune { seed: old_seed })
  known = ocean.news_at(:kilwa)
  letter = [
    Clause { port: :kilwa, order: :buy(:gold, 66) },
    to_cambay,
    Clause { port: :cambay, order: :sell(:gold, 1) },
  ]
  commission = Commission { captain: :baraka, stake: 900, letter }
  expect known.of(:cambay).scene.prices.gold == 89
  expect ocean.rehearse([commission])[0].journal[2].situation.prices.gold == 89
  expect sail(old_seed, 12, [commission]).voyages[0].journal[2].situation.prices.gold == 71
}

test "a rehearsal allows for last year's ship, if that's only now loading at Kilwa" {
  letter = [Clause { port: :kilwa, order: :buy(:gold, 999) }, to_cambay]
  lingering: List<Clause> = [Clause { port: :kilwa, order: :wait(12) }] + letter
  ocean = sail(old_seed, 12, [Commission { captain: :zuhura, stake: 5000, letter: lingering }])

  // Gold is 61 in town, and Zuhura's 40 lots add 40/640 to that.
  rehearsed = ocean.rehearse([Commission { captain: :baraka, stake: 900, letter }])
  expect rehearsed.map(voyage => voyage.journal[0].situation.prices.gold) == [65]
}

test "in any year, a rehearsal is right about all that's done on the day of sailing" (seed: u16) {
  var dice = random.new(seed), ocean = Ocean(Fortune { seed })
  for _ in 0..3 {
    (april, earlier) = (ocean.month, ocean.voyages.size)
    commissions = Captain.all.map(captain => Commission {
      captain,
      stake: 3000,
      letter: likely_letter(edit dice),
    })

    rehearsed = ocean.rehearse(commissions)
    for commission in commissions { ocean.launch(commission) }
    for _ in 0..12 { ocean.pass_month() }
    for position, voyage in ocean.voyages[earlier..] {
      expect deeds_of(rehearsed[position]).filter(deed => deed.month == april)
        == deeds_of(voyage).filter(deed => deed.month == april)
    }
  }
}

test "a rehearsal has Kilwa's own letter from each port, until the captain has called there" (
  seed: u16,
) {
  var dice = random.new(seed)
  ocean = sail(seed, 12 * dice.below(3), [])
  known = ocean.news_at(:kilwa)
  commissions =
    Captain.all.map(captain => Commission { captain, stake: 900, letter: likely_letter(edit dice) })
  for voyage in ocean.rehearse(commissions) {
    var dates = known.reports.map(report => report.month)
    for entry in voyage.journal {
      here = entry.situation
      dates[Int(here.port())] = here.month()
      expect here.news.reports.map(report => report.month) == dates
      expect here.news.reports.map(report => (report.scene.prices, report.scene.happening))
        == known.reports.map(report => (report.scene.prices, report.scene.happening))
    }
  }
}

// Follows a journal as a suspicious owner would, and checks that nothing is missing from it.
fn audit(voyage: Voyage) {
  var cargo = PerGood {}, purse = voyage.commission.stake
  var port = Port.kilwa, month = 0, passages = 0
  for entry in voyage.journal {
    here = entry.situation
    expect (here.port(), here.month(), here.cargo, here.purse) == (port, month, cargo, purse)
    purse += entry.coins()
    order = voyage.commission.letter.get(entry.choice.clause else -1)?.order
    if order is some(:buy(_, limit)) {
      expect entry.lots() > 0 and entry.coins_by_lot.all(coins => 0 < -coins <= limit)
    }

    if order is some(:sell(_, limit)) { expect entry.coins_by_lot.all(coins => coins >= limit) }

    match entry.choice.step {
      :buy(good) => cargo.add(good, entry.lots())
      :sell(good) => cargo.add(good, -entry.lots())
      :wait => month += 1
      :sail(to) => {
        passage = voyage.passages[passages]
        passages += 1
        month += ports.months_between(port, to) + if passage.was_becalmed { 1 } else { 0 }
        port = to
        purse -= passage.ransom
        cargo =
          PerGood.from(it => cargo.of(it) - passage.jettisoned.of(it) - passage.plundered.of(it))
      }
      :finish => expect cargo == PerGood {} and month == voyage.situation.months_away
    }
  }

  expect port == :kilwa and purse == voyage.situation.purse
}

test "a journal accounts for every month, lot and coin, and no price limit is broken" (
  seed: u16,
  first_port: Port,
  limits: (u8, u8),
  more: List<Clause>,
) {
  letter = [
    Clause { port: :kilwa, order: :buy(:gold, 70) },
    Clause { port: :kilwa, order: :sail(first_port) },
    Clause { port: none, order: :sell(:gold, 60 + limits.0 % 40) },
    Clause { port: none, order: :buy(:porcelain, 50 + limits.1 % 60) },
  ] + more

  commissions =
    [Captain.baraka, :ramisht].map(captain => Commission { captain, stake: 2000, letter })
  for voyage in sail(seed, 31, commissions).voyages { audit(voyage) }
}

test "a good that was sold in one port can be bought again in the next" {
  letter = [
    Clause { port: :kilwa, order: :buy(:gold, 999) },
    Clause { port: :kilwa, order: :sail(:aden) },
    Clause { port: :aden, order: :sell(:gold, 1) },
    Clause { port: none, order: :buy(:gold, 999) },
    Clause { port: :aden, order: :sail(:hormuz) },
  ]

  journal = sail(1, 4, [Commission { captain: :zuhura, stake: 500, letter }]).voyages[0].journal
  expect journal.filter(it => it.choice.step == :buy(:gold)).map(it => it.situation.port())
    == [Port.kilwa, :hormuz]
}

test "the crew is paid for every month of a voyage that runs into a second year" {
  letter = [to_cambay, Clause { port: :cambay, order: :wait(7) }]
  voyage = sail(1, 24, [Commission { captain: :kanji, stake: 1000, letter }]).voyages[0]
  expect voyage.situation.month() == 21 and voyage.settlement().wages == 168
}

test "six ships at once deal, sail and spread news just as a plain model's do" (seed: u32) {
  var dice = random.new(seed), ocean = Ocean(Fortune { seed }), model = PlainOcean(seed)
  for month in 0..37 {
    for captain in Captain.all {
      is_away = model.ships.any(it => it.commission.captain == captain and not it.is_finished)
      if month is not 0 | 12 or is_away { continue }
      commission = Commission { captain, stake: dice.below(5000), letter: likely_letter(edit dice) }
      ocean.launch(commission)
      model.launch(commission)
    }

    ocean.pass_month()
    model.pass_month()
    expect Port.all.map(port => ocean.news_at(port).reports.map(it => it.month)) == model.dates
    expect ocean.voyages.map(it => it.stage == :finished) == model.ships.map(it => it.is_finished)
  }

  for number, ship in model.ships {
    expect deeds_of(ocean.voyages[number]) == ship.deeds
    expect ocean.voyages[number].situation.purse == ship.purse
  }
}
