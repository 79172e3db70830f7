import ../rules/clauses { Order }
import ../rules/game { Chronicle, replay }
import ../rules/voyage { Commission }
import ./verdicts

// In this game gold is 59 at Kilwa in April, and 71 at Cambay in July, where cloth is 18.
fn voyage_of(letter: List<Clause>) -> Voyage {
  moves: List<game.Move> = [
    :sail([Commission { captain: :baraka, stake: 900, letter }]),
    :sail([]),
    :sail([]),
  ]
  replay(Chronicle { seed: 1402, moves }).house.homecomings()[0].voyage
}

fn at(port: Port, order: Order, condition: Condition = :always) -> Clause {
  Clause { port, condition, order }
}

test "each clause that was never followed is given its nearest miss" {
  letter = [
    at(:kilwa, :buy(:gold, 66)),
    at(:kilwa, :sail(:cambay)),
    at(:kilwa, :sail(:aden)),
    at(:aden, :sell(:gold, 1)),
    at(:cambay, :sell(:gold, 80)),
    at(:cambay, :sell(:cloth, 1)),
    at(:cambay, :buy(:cloth, 17)),
    at(:cambay, :buy(:cloth, 30)),
    at(:cambay, :sail(:mogadishu), condition: :wind(:kusi)),
    at(:cambay, :wait(1), condition: :purse(:above, 100)),
    at(:cambay, :wait(2)),
  ]

  voyage = voyage_of(letter)
  expect List.filled_by(letter.size, position => verdicts.verdict(voyage, position).text) == [
    "bought 15 lots",
    "sailed",
    "Clause 2 came first.",
    "I never called at Aden.",
    "Gold fetched 71, below your 80.",
    "I had no cloth.",
    "Cloth cost 18, above your 17.",
    "I had only 6 dinars.",
    "The wind was against Mogadishu.",
    "My purse held 6 dinars.",
    "waited 2 months",
  ]
}

test "a clause about distant news is excused by the old report that the captain had" {
  letter = [at(:kilwa, :sail(:calicut), condition: :heard_price(:calicut, :porcelain, :below, 60))]
  expect passed_over(letter, voyage_of(letter).journal[0])
    == [(0, "My news of Calicut, from January 1405, put porcelain at 60.")]
}

test "a passage tells of all its mishaps" {
  passage = Passage {
    from: :kilwa,
    to: :aden,
    left: 0,
    landed: 3,
    was_becalmed: true,
    jettisoned: PerGood { cloth: 1, gold: 3 },
    plundered: PerGood { gold: 2 },
    ransom: 40,
  }

  expect mishaps(passage) == [
    "We lay becalmed, and lost a month.",
    "In a storm we threw 1 lot of cloth and 3 lots of gold overboard.",
    "Pirates took 2 lots of gold and 40 dinars.",
  ]
}

test "any letter gives a journal that can be told in full" (
  first_port: Port,
  clauses: List<Clause>,
) {
  letter = clauses + [at(:kilwa, :sail(first_port))]
  voyage = voyage_of(letter)
  expect stays(voyage).flat_map(stay => stay.entries) == voyage.journal
  for stay in stays(voyage) {
    expect stay.entries.all(entry => entry.situation.port() == (stay.passage?.to else :kilwa))
  }

  for entry in voyage.journal {
    expect passed_over(letter, entry).all(((_, why)) => why != "")
  }

  for position in 0..letter.size { expect verdicts.verdict(voyage, position).text != "" }
}
