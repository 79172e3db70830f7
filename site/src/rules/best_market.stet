// How a captain picks the port where a good is dearest or cheapest. Other ports' prices are those
// in the captain's own news, however old that is.
import ./goods { Good }
import ./news { News }
import ./ports { Port, can_sail, months_between }

pub type Extreme = dearest | cheapest

// The price that the news gives for a port.
pub data Quote { port: Port, price: Int }

// The better a price is, the lower this is.
pub fn Extreme.rank(self, price: Int) -> Int {
  if self == :dearest { -price } else { price }
}

// This is none if the wind allows no passage at all.
pub fn best_quote(good: Good, extreme: Extreme, news: News) -> Quote? {
  claim (result is none) == every port: Port { not can_sail(news.place, port, news.month) }
  claim if result is some(best) {
    is_best(best.port, good, extreme, news)
      and best.price == news.of(best.port).scene.prices.of(good)
  }

  Port.all
    .filter(port => can_sail(news.place, port, news.month))
    .map(port => Quote { port, price: news.of(port).scene.prices.of(good) })
    .min_by(it => (extreme.rank(it.price), months_between(news.place, it.port), Int(it.port)))
}

// This shares no code with `Extreme.rank`, which it judges.
pub spec fn is_better(extreme: Extreme, price: Int, than: Int) -> Bool {
  match extreme {
    :dearest => price > than
    :cheapest => price < than
  }
}

// The wind allows the passage, and this port beats every other that it allows: by its price, or
// else by a shorter passage, or else by its place in the table of prices.
pub spec fn is_best(port: Port, good: Good, extreme: Extreme, news: News) -> Bool {
  can_sail(news.place, port, news.month) and every other: Port {
    (price, rival) = (news.of(port).scene.prices.of(good), news.of(other).scene.prices.of(good))
    (near, far) = (months_between(news.place, port), months_between(news.place, other))
    if other != port and can_sail(news.place, other, news.month) {
      is_better(extreme, price, rival)
        or price == rival and (near < far or near == far and Int(port) < Int(other))
    }
  }
}
