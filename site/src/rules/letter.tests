import ./clauses { Condition, Obstacle }
import ./goods { PerGood }
import ./news { News, Scene }

// The captain has 500 dinars and 5 lots of gold. The old reports put porcelain at 70 in Calicut,
// where there are pirates, and at 99 elsewhere.
fn in_port(port: Port, month: Int) -> Situation {
  Situation {
    news: News.old(port, month, (told_of, _) => if told_of == :calicut {
      Scene { prices: PerGood { porcelain: 70 }, happening: :pirates }
    } else {
      Scene { prices: PerGood { porcelain: 99 } }
    }),
    prices: PerGood { cloth: 20, gold: 90, porcelain: 80 },
    purse: 500,
    hold: 30,
    cargo: PerGood { gold: 5 },
    has_sailed: port != :kilwa,
  }
}

fn anywhere(order: Order) -> Clause { Clause { port: none, order } }

fn is_met(condition: Condition) -> Bool {
  Clause { port: none, condition, order: :wait(1) }.obstacle(in_port(:cambay, 3)) is none
}

fn obstacle_to(order: Order, here: Situation) -> Obstacle? { anywhere(order).obstacle(here) }

test "the first clause that applies wins, even if a later one would pay better" {
  letter = [
    Clause { port: :aden, order: :sell(:gold, 1) },
    anywhere(:sell(:gold, 91)),
    anywhere(:sail(:calicut)),
    anywhere(:sell(:gold, 90)),
  ]

  expect choose(letter, in_port(:cambay, 3)) == Choice { clause: 2, step: :sail(:calicut) }
  expect choose(letter, in_port(:aden, 3)) == Choice { clause: 0, step: :sell(:gold) }
  expect choose(letter, in_port(:calicut, 3)) == Choice { clause: 3, step: :sell(:gold) }
}

test "with no clause, the captain waits for the kaskazi, sails home and sells the cargo" {
  expect choose([], in_port(:cambay, 5)).step == :wait
  expect choose([], in_port(:cambay, 6)).step == :sail(:kilwa)
  expect choose([], in_port(:cambay, 10)).step == :wait

  home = Situation { ..in_port(:kilwa, 9), has_sailed: true }
  expect choose([anywhere(:buy(:cloth, 99))], home) == Choice { clause: none, step: :sell(:gold) }
  expect choose([], Situation { ..home, cargo: PerGood {} }).step == :finish
}

test "above and below both leave out the number itself" {
  expect is_met(:price(:gold, :above, 89)) and not is_met(:price(:gold, :above, 90))
  expect is_met(:price(:cloth, :below, 21)) and not is_met(:price(:cloth, :below, 20))
  expect is_met(:cargo(:gold, :above, 4)) and not is_met(:cargo(:cloth, :above, 0))
  expect is_met(:purse(:below, 501)) and not is_met(:purse(:below, 500))
  expect is_met(:wind(:kusi)) and not is_met(:wind(:kaskazi))
}

test "a clause about another port goes by the old report of that port" {
  expect is_met(:heard_price(:calicut, :porcelain, :below, 71))
  expect not is_met(:heard_price(:aden, :porcelain, :below, 99))
  expect is_met(:heard_pirates(:calicut)) and not is_met(:heard_pirates(:aden))
}

test "each order that can't be carried out says why" {
  here = in_port(:cambay, 3)
  expect obstacle_to(:buy(:cloth, 20), here) is none
  expect obstacle_to(:buy(:cloth, 19), here) == :too_dear
  expect obstacle_to(:buy(:cloth, 20), Situation { ..here, purse: 19 }) == :too_little_coin
  expect obstacle_to(:buy(:cloth, 20), Situation { ..here, hold: 5 }) == :hold_full
  expect obstacle_to(:buy(:cloth, 20), Situation { ..here, sold_here: [:cloth] }) == :sold_here
  expect obstacle_to(:sell(:gold, 91), here) == :too_cheap
  expect obstacle_to(:sell(:cloth, 1), here) == :none_aboard
  expect obstacle_to(:sell(:gold, 1), Situation { ..here, bought_here: [:gold] }) == :bought_here
  expect obstacle_to(:sail(:cambay), here) == :already_there
  expect obstacle_to(:sail(:kilwa), here) == :foul_wind
  expect obstacle_to(:sail(:aden), Situation { ..here, months_away: 18 }) == :lapsed
  expect obstacle_to(:wait(2), Situation { ..here, months_here: 2 }) == :waited_enough
}

test "the best market has to beat the price of the next lot here, whatever is aboard" {
  here = Situation { ..in_port(:cambay, 3), cargo: each(PerGood {}, PerGood { porcelain: 30 }) }
  (dearest, cheapest) =
    (Order.sail_where(:porcelain, :dearest), Order.sail_where(:porcelain, :cheapest))
  expect choose([anywhere(dearest)], here).step == :sail(:hormuz)
  expect choose([anywhere(cheapest)], here).step == :sail(:calicut)

  expect obstacle_to(dearest, Situation { ..here, prices: PerGood { porcelain: 98 } }) is none
  expect obstacle_to(dearest, Situation { ..here, prices: PerGood { porcelain: 99 } })
    == :none_better
  expect obstacle_to(cheapest, Situation { ..here, prices: PerGood { porcelain: 71 } }) is none
  expect obstacle_to(cheapest, Situation { ..here, prices: PerGood { porcelain: 70 } })
    == :none_better
}

test "an order for the best market needs a port to choose, and lapses like any other" {
  (order, here) = (Order.sail_where(:porcelain, :dearest), in_port(:cambay, 3))
  expect obstacle_to(order, in_port(:malacca, 5)) == :no_port
  expect obstacle_to(order, Situation { ..here, months_away: 17 }) is none
  expect obstacle_to(order, Situation { ..here, months_away: 18 }) == :lapsed
}
