// How a captain picks the port where a good is dearest or cheapest. Other ports' prices are those
// in the captain's own news, however old that is.
import ./goods { Good }
import ./news { News }
import ./ports { Port, can_sail, months_between }

pub type Extreme = dearest | cheapest

// The price that the news gives for a port.
pub data Quote { port: Port, price: Int }

// The better a price is, the lower this is.
pub fn Extreme.rank(self, price: Int) -> Int {
  if self == :dearest { -price } else { price }
}

// This is none if the wind allows no passage at all.
pub fn best_quote(good: Good, extreme: Extreme, news: News) -> Quote? {
  Port.all
    .filter(port => can_sail(news.place, port, news.month))
    .map(port => Quote { port, price: news.of(port).scene.prices.of(good) })
    .min_by(it => (extreme.rank(it.price), months_between(news.place, it.port), Int(it.port)))
}
