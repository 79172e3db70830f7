import ./goods { PerGood }
import ./news { Scene }

// `gold` has a price for each port: Kilwa, Mogadishu, Aden, Hormuz, Cambay, Calicut and Malacca.
fn best(extreme: Extreme, from: Port, month: Int, gold: [Int]) -> (Port, Int)? {
  news = News.old(from, month, (port, _) => Scene { prices: PerGood { gold: gold[Int(port)] } })
  best_quote(:gold, extreme, news).map(quote => (quote.port, quote.price))
}

test "only the ports that the wind will last to are in the running" {
  gold = [50, 60, 70, 80, 75, 65, 99]
  expect best(:dearest, :kilwa, 1, gold) == (Port.malacca, 99)
  expect best(:dearest, :kilwa, 2, gold) == (Port.hormuz, 80)
  expect best(:dearest, :kilwa, 4, gold) == (Port.aden, 70)
  expect best(:dearest, :kilwa, 5, gold) == (Port.mogadishu, 60)
  expect best(:dearest, :kilwa, 6, gold) is none and best(:cheapest, :malacca, 5, gold) is none
}

test "Kilwa counts like any other port, but the one where the ship lies doesn't" {
  gold = [50, 60, 70, 80, 75, 65, 99]
  expect best(:cheapest, :cambay, 6, gold) == (Port.kilwa, 50)
  expect best(:cheapest, :cambay, 5, gold) == (Port.calicut, 65)
  expect best(:cheapest, :kilwa, 0, gold) == (Port.mogadishu, 60)
  expect best(:dearest, :hormuz, 6, gold) == (Port.cambay, 75)
}

test "a tie goes to the shorter passage, and then to the port that's higher in the table" {
  (extreme, level) = (each(Extreme.all), [70; 7])
  expect best(extreme, :calicut, 6, level) == (Port.cambay, 70)
  expect best(extreme, :cambay, 6, level) == (Port.hormuz, 70)
  expect best(extreme, :aden, 6, level) == (Port.mogadishu, 70)
}
