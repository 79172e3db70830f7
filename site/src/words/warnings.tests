import random
import ../helpers/letters { likely_letter }
import ../rules/captains { Captain }
import ../rules/clauses { Clause }
import ../rules/game { Game }
import ../rules/goods { PerGood }
import ../rules/market { Market }
import ../rules/news { News, Scene }
import ../rules/ocean
import ../rules/voyage { Commission }

fn warnings_of_aden(captain: Captain) -> List<Text> {
  known = News.old(:kilwa, 0, (port, _) => Scene {
    prices: PerGood { cloth: 30, gold: if port == :kilwa { 50 } else { 150 }, porcelain: 90 },
    happening: if port == :aden { :pirates } else { none },
  })

  letter = [
    Clause { port: :kilwa, order: :buy(:gold, 99) },
    Clause { port: :kilwa, order: :sail(:aden) },
    Clause { port: :aden, order: :sell(:gold, 1) },
  ]

  market = Market(:kilwa, known.of(:kilwa).scene.prices)
  warnings(ocean.rehearse(known, market, [], [Commission { captain, stake: 1000, letter }])[0])
}

expect warnings_of_aden(:baraka) == ["There were pirates off Aden, when last you heard."]
expect warnings_of_aden(:mithqal).is_empty()

test "a rehearsal warns of just the wages that its purse won't cover" (
  seed: u32,
  captain: Captain,
  stake: u8,
) {
  var dice = random.new(seed)
  letter = each(likely_letter(edit dice), [Clause { port: :kilwa, order: :wait(9) }])
  voyage = Game(seed).rehearse([Commission { captain, stake, letter }])[0]
  unpaid = captain.wages * voyage.situation.month() - voyage.situation.purse
  expect warnings(voyage).filter(warning => warning.contains("crew"))
    == if unpaid > 0 {
      ["The crew would go {phrases.dinars(unpaid)} short of its wages."]
    } else {
      []
    }
}
