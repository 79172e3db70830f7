// What the world does, whatever the house does: prices, happenings, weather and other merchants'
// sailings. Each is a function of the seed, so the same seed always gives the same years.
import random
import ./goods { Good, Happening, PerGood }
import ./news { Scene }
import ./ports { Port }

pub type Weather = fair | calm | storm

pub data Fortune { seed: Int }

// Prices wander toward a new level in this many months.
const drift_months = 10
const happening_months = 16

table usual_prices(port: Port) -> PerGood {
  :kilwa     => PerGood { cloth: 42, gold: 56, porcelain: 112 }
  :mogadishu => PerGood { cloth: 30, gold: 68, porcelain: 102 }
  :aden      => PerGood { cloth: 34, gold: 86, porcelain: 98 }
  :hormuz    => PerGood { cloth: 28, gold: 90, porcelain: 104 }
  :cambay    => PerGood { cloth: 19, gold: 82, porcelain: 86 }
  :calicut   => PerGood { cloth: 27, gold: 86, porcelain: 68 }
  :malacca   => PerGood { cloth: 44, gold: 72, porcelain: 52 }
}

table possible_happenings(port: Port) -> List<Happening> {
  :kilwa     => [:gold_caravan, :royal_wedding, :pilgrims]
  :mogadishu => [:cotton_harvest, :royal_wedding, :new_coinage]
  :aden      => [:pilgrims, :new_coinage, :treasure_fleet, :pirates]
  :hormuz    => [:royal_wedding, :new_coinage, :treasure_fleet, :gold_caravan]
  :cambay    => [:cotton_harvest, :pilgrims, :gold_caravan, :pirates]
  :calicut   => [:treasure_fleet, :royal_wedding, :gold_caravan, :pirates]
  :malacca   => [:treasure_fleet, :royal_wedding, :pilgrims, :pirates]
}

type Question = level | jitter | happening | weather | sailing

// Gives a number below `sides`, which is the same whenever the same question is asked.
fn Fortune.roll(self, question: Question, port: Port, detail: Int, time: Int, sides: Int) -> Int {
  var dice = random.stream(@seed, ((time * 8 + Int(question)) * 8 + Int(port)) * 8 + detail)
  dice.below(sides)
}

// Each port's spells begin in different months, so the whole ocean never changes at once.
fn Fortune.happening(self, port: Port, month: Int) -> Happening? {
  spell = (month + Int(port) * 5).floor_div(happening_months)
  possible = possible_happenings(port)
  possible.get(@roll(:happening, port, 0, spell, possible.size * 2))
}

// The price as a percentage of the usual one, which moves smoothly between random levels.
fn Fortune.drift(self, port: Port, good: Good, month: Int) -> Int {
  time = month + Int(port) * 3 + Int(good) * 4
  (leg, progress) = (time.floor_div(drift_months), time.floor_mod(drift_months))
  from = @roll(:level, port, Int(good), leg, 37)
  to = @roll(:level, port, Int(good), leg + 1, 37)
  78 + from + (to - from) * progress / drift_months + @roll(:jitter, port, Int(good), month, 9)
}

pub fn Fortune.scene(self, port: Port, month: Int) -> Scene {
  happening = @happening(port, month)
  prices = PerGood.from(good => {
    percent = if happening is some(it) and it.good == good { it.percent } else { 100 }
    (usual_prices(port).of(good) * @drift(port, good, month) * percent + 5000) / 10_000
  })

  Scene { prices, happening }
}

// The weather that a ship meets if it leaves this port in this month.
pub fn Fortune.weather(self, port: Port, month: Int) -> Weather {
  match @roll(:weather, port, 0, month, 10) {
    0 => :calm
    1 => :storm
    else => :fair
  }
}

// Whether some other merchant makes this passage this month, supposing that the wind allows it.
// One always does on Kilwa's own coast, or the house could go a whole year without a letter.
pub fn Fortune.has_sailing(self, from: Port, to: Port, month: Int) -> Bool {
  from == :kilwa or to == :kilwa or @roll(:sailing, from, Int(to), month, 2) == 0
}

test "every price stays within sight of its usual level" (seed: Int, port: Port, month: i16) {
  prices = Fortune { seed }.scene(port, month).prices
  for good in Good.all {
    usual = usual_prices(port).of(good)
    expect usual / 2 <= prices.of(good) <= usual * 9 / 5
  }
}

test "a happening moves its own good's price, and no other" {
  fortune = Fortune { seed: 7 }
  month = List.filled_by(500, it => it).first_where(it => fortune.happening(:aden, it) == :pilgrims)
    else panic("the pilgrims never came")

  prices = fortune.scene(:aden, month).prices
  expect (prices.cloth * 10_000 - 34 * 145 * fortune.drift(:aden, :cloth, month)).abs() <= 5000
  expect (prices.gold * 100 - 86 * fortune.drift(:aden, :gold, month)).abs() <= 50
}
