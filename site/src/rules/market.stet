// A port's market, whose prices rise as the house buys and fall as it sells.
import ./goods { Good, PerGood }
import ./ports { Port }

// `town_prices` are what others pay, and `pressure` is the house's recent buying, less its selling.
pub type Market {
  pub readonly port: Port,
  pub readonly town_prices: PerGood,
  pressure: PerGood = PerGood {},
}

// How much pressure an ordinary captain puts on a price with each lot.
pub const usual_weight = 2

// How many lots it takes to double a price, or to halve it.
pub table depth_in_lots(port: Port) -> PerGood {
  :kilwa     => PerGood { cloth: 400, gold: 640, porcelain: 220 }
  :mogadishu => PerGood { cloth: 140, gold: 140, porcelain: 120 }
  else       => PerGood { cloth: 240, gold: 260, porcelain: 180 }
}

pub fn Market.new(port: Port, town_prices: PerGood) -> Market { Market { port, town_prices } }

fn Market.price(self, good: Good) -> Int {
  (town, pressure) = (@town_prices.of(good), @pressure.of(good))
  depth = depth_in_lots(@port).of(good) * usual_weight
  (up, down) = if pressure >= 0 { (depth + pressure, depth) } else { (depth, depth - pressure) }
  max(1, (town * up + down / 2) / down)
}

// What the next lot of each good is bought or sold for.
pub fn Market.prices(self) -> PerGood {
  claim result.cloth >= 1 and result.gold >= 1 and result.porcelain >= 1

  PerGood.from(good => @price(good))
}

// The weight is positive for a lot that's bought, and negative for one that's sold.
pub fn Market.press(edit self, good: Good, weight: Int) { @pressure.add(good, weight) }

// A quarter of the house's effect on each price fades in a month.
pub fn Market.pass_month(edit self, town_prices: PerGood) {
  @town_prices = town_prices
  @pressure = PerGood.from(good => @pressure.of(good) * 3 / 4)
}

test "buying raises a price and selling lowers it, until the market forgets" {
  town_prices = PerGood { cloth: 20, gold: 90, porcelain: 80 }
  var market = Market(:cambay, town_prices)
  market.press(:cloth, 120 * usual_weight)
  market.press(:gold, -260 * usual_weight)
  expect market.prices() == PerGood { cloth: 30, gold: 45, porcelain: 80 }

  market.pass_month(town_prices)
  expect market.prices() == PerGood { cloth: 28, gold: 51, porcelain: 80 }
  for _ in 0..20 { market.pass_month(town_prices) }
  expect market.prices() == town_prices
}
