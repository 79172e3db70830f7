import ./goods { Happening }
import ./news { Scene }

const prices = PerGood { cloth: 20, gold: 50, porcelain: 100 }

fn news_at(port: Port, month: Int, happening: Happening? = none) -> News {
  var news = News.old(port, month, (_, _) => Scene { prices })
  news.witness(Scene { prices, happening })
  news
}

// The captain buys ten lots of gold at Kilwa, and sails in this weather.
fn leave_for(port: Port, captain: Captain, weather: Weather) -> Voyage {
  letter = [
    Clause { port: :kilwa, condition: :cargo(:gold, :below, 10), order: :buy(:gold, 60) },
    Clause { port: :kilwa, order: :sail(port) },
  ]

  var voyage = Voyage(Commission { captain, stake: 1000, letter }, news_at(:kilwa, 0))
  var market = Market(:kilwa, prices)
  voyage.spend_month(edit market, weather)
  voyage
}

test "the letter is read again after every lot, and the run is one journal entry" {
  voyage = leave_for(:cambay, :baraka, :fair)

  // Seven lots cost 50 and three cost 51, as the price creeps up by 50/640 with each.
  expect voyage.journal.map(entry => (entry.choice.clause else -1, entry.lots(), entry.coins()))
    == [(0, 10, -503), (1, 0, 0)]
  expect voyage.situation.purse == 497 and voyage.situation.cargo == PerGood { gold: 10 }
  expect voyage.passages == [Passage { from: :kilwa, to: :cambay, left: 0, landed: 3 }]
  expect not voyage.is_due(2) and voyage.is_due(3)
}

test "a run stops at the first lot that would break the limit, though its average is well within it" {
  letter = [
    Clause { port: :kilwa, order: :buy(:porcelain, 102) },
    Clause { port: :kilwa, order: :sail(:mogadishu) },
    Clause { port: :mogadishu, order: :sell(:porcelain, 98) },
  ]

  // A lot adds 100/220 to the price at Kilwa, and takes off about 100/120 at Mogadishu.
  var voyage = Voyage(Commission { captain: :baraka, stake: 1000, letter }, news_at(:kilwa, 0))
  var home = Market(:kilwa, prices), abroad = Market(:mogadishu, prices)
  voyage.spend_month(edit home, :fair)
  voyage.go_ashore(news_at(:mogadishu, 1))
  voyage.spend_month(edit abroad, :fair)
  expect voyage.journal[0].coins_by_lot == [-100, -100, -101, -101, -102, -102]
  expect voyage.journal[2].coins_by_lot == [100, 99, 98, 98]
}

test "a quiet dealer moves the price half as fast" {
  expect leave_for(:cambay, :ramisht, :fair).journal[0].coins() == -500
}

test "a calm adds a month, except for a star pilot or on a short hop" {
  expect leave_for(:cambay, :baraka, :calm).is_due(4)
  expect leave_for(:cambay, :kanji, :calm).is_due(3)
  expect leave_for(:mogadishu, :baraka, :calm).is_due(1)
}

test "a storm takes a fifth of the cargo, except from a careful stower" {
  tossed = leave_for(:cambay, :baraka, :storm)
  expect tossed.situation.cargo.gold == 8 and tossed.passages[0].jettisoned.gold == 2
  expect leave_for(:cambay, :zuhura, :storm).situation.cargo.gold == 10
}

test "pirates take a quarter of the purse and the cargo, once, unless there are archers" {
  var robbed = leave_for(:cambay, :baraka, :fair)
  robbed.go_ashore(news_at(:cambay, 3, happening: :pirates))
  robbed.go_ashore(news_at(:cambay, 3, happening: :pirates))
  expect robbed.situation.purse == 373 and robbed.situation.cargo.gold == 8
  expect robbed.passages[0].ransom == 124 and robbed.passages[0].plundered.gold == 2

  var guarded = leave_for(:cambay, :mithqal, :fair)
  guarded.go_ashore(news_at(:cambay, 3, happening: :pirates))
  expect guarded.situation.purse == 497 and guarded.situation.cargo.gold == 10
}

test "a letter that never sails ends at Kilwa in the same month, even if it would trade in circles" {
  letter = [
    Clause { port: none, order: :sell(:gold, 0) },
    Clause { port: none, order: :buy(:gold, 999) },
  ]
  var voyage = Voyage(Commission { captain: :baraka, stake: 120, letter }, news_at(:kilwa, 0))
  var market = Market(:kilwa, prices)
  voyage.spend_month(edit market, :fair)

  expect voyage.journal.map(entry => entry.choice.step) == [:buy(:gold), :sell(:gold), :finish]
  expect voyage.stage == :finished and voyage.settlement().paid_to_house() == 120
}

test "the longest voyage takes 25 months, with a last order in September and two calms" {
  letter = [
    Clause { port: :kilwa, order: :wait(12) },
    Clause { port: :kilwa, order: :sail(:aden) },
    Clause { port: :aden, order: :wait(3) },
    Clause { port: :aden, order: :sail(:calicut) },
  ]

  var voyage = Voyage(Commission { captain: :baraka, stake: 1000, letter }, news_at(:kilwa, 0))
  while voyage.stage != :finished {
    (port, month) = (voyage.situation.port(), voyage.situation.month())
    var market = Market(port, prices)
    voyage.go_ashore(news_at(port, month))
    voyage.spend_month(edit market, if month < 17 { :fair } else { :calm })
  }

  expect voyage.passages.map(it => (it.left, it.landed)) == [(12, 14), (17, 21), (21, 25)]
  expect voyage.settlement().wages == 150
}
