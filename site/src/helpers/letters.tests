// Letters that a player might write.
import random { Rng }
import ../rules/best_market { Extreme }
import ../rules/calendar
import ../rules/clauses { Clause, Condition, Order, Side }
import ../rules/goods { Good }
import ../rules/models { Model }
import ../rules/ports { Port }

fn any_port(edit dice: Rng) -> Port { Port.all[dice.below(Port.all.size)] }

fn price_of(edit dice: Rng, good: Good) -> Int {
  if good == :cloth { dice.between(15, 50) } else { dice.between(50, 120) }
}

fn any_condition(edit dice: Rng) -> Condition {
  good = Good.all[dice.below(3)]
  side = Side.all[dice.below(2)]
  match dice.below(14) {
    0 => :price(good, side, price_of(edit dice, good))
    1 => :cargo(good, side, dice.below(30))
    2 => :purse(side, dice.below(1000))
    3 => :wind(calendar.Wind.all[dice.below(2)])
    4 => :heard_price(any_port(edit dice), good, side, price_of(edit dice, good))
    5 => :heard_pirates(any_port(edit dice))
    else => :always
  }
}

fn any_order(edit dice: Rng) -> Order {
  good = Good.all[dice.below(3)]
  match dice.below(9) {
    0..=2 => :buy(good, price_of(edit dice, good))
    3..=5 => :sell(good, price_of(edit dice, good))
    6 => :sail(any_port(edit dice))
    7 => :sail_where(good, Extreme.all[dice.below(2)])
    else => :wait(1 + dice.below(12))
  }
}

// A generated Clause seldom names a price near a real one, so a ship that's given those seldom
// trades. These clauses do.
pub fn likely_letter(edit dice: Rng) -> List<Clause> {
  var letter = List<Clause>()
  for _ in 0..dice.between(3, 10) {
    port = if dice.chance(0.6) { none } else { some(any_port(edit dice)) }
    letter.push(Clause { port, condition: any_condition(edit dice), order: any_order(edit dice) })
  }

  letter + [Clause { port: :kilwa, order: :sail(any_port(edit dice)) }]
}

// Baraka's usual letter, but he loads his gold and then waits at Kilwa until the next April.
pub fn lingering_letter() -> List<Clause> {
  var letter = Model.cambay_cloth.letter()
  letter.insert(1, Clause { port: :kilwa, order: :wait(12) })
  letter
}
