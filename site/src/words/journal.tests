import ../helpers/games { old_seed, voyage_of }
import ../rules/clauses { Order }
import ../rules/letter { Choice }
import ../rules/news { News, Scene }
import ./verdicts

fn at(port: Port, order: Order, condition: Condition = :always) -> Clause {
  Clause { port, condition, order }
}

// Gold is 59 at Kilwa in April, and 71 at Cambay in July, where cloth is 18.
test "each clause that was never followed is given its nearest miss" {
  letter = [
    at(:kilwa, :buy(:gold, 66)),
    at(:kilwa, :sail(:cambay)),
    at(:kilwa, :sail(:aden)),
    at(:aden, :sell(:gold, 1)),
    at(:cambay, :sell(:gold, 80)),
    at(:cambay, :sell(:cloth, 1)),
    at(:cambay, :buy(:cloth, 17)),
    at(:cambay, :buy(:cloth, 30)),
    at(:cambay, :sail(:mogadishu), condition: :wind(:kusi)),
    at(:cambay, :wait(1), condition: :purse(:above, 100)),
    at(:cambay, :wait(2)),
  ]

  voyage = voyage_of(old_seed, letter)
  expect List.filled_by(letter.size, position => verdicts.verdict(voyage, position).text) == [
    "bought 15 lots",
    "sailed",
    "Clause 2 came first.",
    "I never called at Aden.",
    "Gold fetched 71, below your 80.",
    "I had no cloth.",
    "Cloth cost 18, above your 17.",
    "I had only 6 dinars.",
    "The wind was against Mogadishu.",
    "My purse held 6 dinars.",
    "waited 2 months",
  ]
}

test "a clause about distant news is excused by the old report that the captain had" {
  letter = [at(:kilwa, :sail(:calicut), condition: :heard_price(:calicut, :porcelain, :below, 60))]
  expect passed_over(letter, voyage_of(old_seed, letter).journal[0])
    == [(0, "My news of Calicut, from January 1405, put porcelain at 60.")]
}

test "a passage tells of all its mishaps" {
  passage = Passage {
    from: :kilwa,
    to: :aden,
    left: 0,
    landed: 3,
    was_becalmed: true,
    jettisoned: PerGood { cloth: 1, gold: 3 },
    plundered: PerGood { gold: 2 },
    ransom: 40,
  }

  expect mishaps(passage) == [
    "We lay becalmed, and lost a month.",
    "In a storm we threw 1 lot of cloth and 3 lots of gold overboard.",
    "Pirates took 2 lots of gold and 40 dinars.",
  ]
}

test "any letter gives a journal that can be told in full" (
  first_port: Port,
  clauses: List<Clause>,
) {
  letter = clauses + [at(:kilwa, :sail(first_port))]
  voyage = voyage_of(old_seed, letter)
  whole = stays(voyage.journal, voyage.passages)
  expect whole.flat_map(stay => stay.entries) == voyage.journal
  for stay in whole {
    expect stay.entries.all(entry => entry.situation.port() == (stay.passage?.to else :kilwa))
  }

  // A trial's journal can break off after any choice, with no passage beyond it.
  for count in 1..voyage.journal.size {
    entries = voyage.journal[..count]
    passages = voyage.passages[..entries[..count - 1].count(it => it.choice.step is :sail(_))]
    told = stays(entries, passages)
    expect told.flat_map(stay => stay.entries) == entries and told.all(it => it.entries.size > 0)
    expect told.filter_map(stay => stay.passage) == passages
  }

  for entry in voyage.journal {
    expect passed_over(letter, entry).all(((_, why)) => why != "")
  }

  for position in 0..letter.size { expect verdicts.verdict(voyage, position).text != "" }
}

// The captain has 500 dinars and 5 lots of gold, and all the news is six months old.
fn at_cambay(month: Int) -> Situation {
  Situation {
    news: News.old(:cambay, month, (_, _) => Scene { prices: PerGood { cloth: 33, gold: 77 } }),
    prices: PerGood { cloth: 20, gold: 90, porcelain: 80 },
    purse: 500,
    hold: 30,
    cargo: PerGood { gold: 5 },
    has_sailed: true,
  }
}

fn why_not(clause: Clause, here: Situation) -> Text {
  passed_over([clause], Entry {
    situation: here,
    choice: Choice { clause: none, step: :wait },
  })[0].1
}

test "a condition that wasn't met is excused by the fact that it asked about" {
  unmet: List<(Condition, Int)> = [
    (:price(:porcelain, :below, 80), 3),
    (:cargo(:gold, :above, 5), 3),
    (:purse(:above, 500), 3),
    (:wind(:kaskazi), 5),
    (:wind(:kusi), 6),
    (:heard_price(:aden, :cloth, :above, 33), 3),
    (:heard_pirates(:malacca), 3),
  ]

  expect unmet.map(
    ((condition, month)) => why_not(at(:cambay, :wait(1), condition: condition), at_cambay(month))
  )
    == [
      "Porcelain was 80.",
      "I carried 5 lots of gold.",
      "My purse held 500 dinars.",
      "The wind blew north.",
      "The wind blew home.",
      "My news of Aden, from January 1405, put cloth at 33.",
      "My news of Malacca, from January 1405, told of no pirates.",
    ]
}

test "an order that couldn't be carried out is excused by what stood in its way" {
  here = at_cambay(3)
  (buy_cloth, go_home) = (at(:cambay, :buy(:cloth, 20)), at(:cambay, :sail(:kilwa)))
  expect why_not(at(:aden, :wait(1)), here) == "It was for another port."
  expect why_not(buy_cloth, Situation { ..here, hold: 5 }) == "The hold was full."
  expect why_not(buy_cloth, Situation { ..here, sold_here: [:cloth] })
    == "I don’t buy back what I’ve just sold."
  expect why_not(at(:cambay, :sail(:cambay)), here) == "I was there already."
  expect why_not(go_home, here) == "The wind was against Kilwa."
  expect why_not(go_home, at_cambay(10)) == "The wind would not have lasted to Kilwa."
  expect why_not(go_home, Situation { ..here, months_away: 18 })
    == "Orders to sail or wait lapse after 18 months."
  expect why_not(at(:cambay, :wait(2)), Situation { ..here, months_here: 3 })
    == "I had already waited 3 months."
}

test "an order for the best market is excused by having no port to choose, or none better" {
  here = at_cambay(3)
  expect why_not(at(:cambay, :sail_where(:gold, :dearest)), here)
    == "No port was dearer, of those that the wind allowed. Gold was 90 here, and by my news 77 at Hormuz."
  expect why_not(at(:cambay, :sail_where(:cloth, :cheapest)), here)
    == "No port was cheaper, of those that the wind allowed. Cloth was 20 here, and by my news 33 at Hormuz."

  in_malacca = Situation { ..here, news: here.news.carried_to(:malacca) }
  too_soon = Situation { ..here, news: at_cambay(0).news.carried_to(:malacca) }
  order = at(:malacca, :sail_where(:gold, :dearest))
  expect why_not(order, too_soon) == "There was no port to choose, as the wind allowed no passage."
  expect why_not(order, Situation { ..in_malacca, months_away: 18 })
    == "Orders to sail or wait lapse after 18 months."
}

test "a line tells what the captain saw and had, and whether a wait was ordered" {
  situation = at_cambay(3)
  expect circumstances(situation)
    == "Cloth was 20, gold 90 and porcelain 80. I had 500 dinars and 5 lots of gold."
  commission = Commission { captain: :baraka, stake: 900, letter: [at(:cambay, :wait(1))] }
  expect deed(commission, Entry { situation, choice: Choice { clause: 0, step: :wait } })
    == "Waited a month, as told."
}
