// How a captain reads a letter of instruction: from the top, following the first clause that
// applies.
import ./best_market { best_quote, is_best, is_better }
import ./clauses { Clause, Order, applies }
import ./goods { Good }
import ./ports { Port, can_sail }
import ./situation { Situation }

// A step buys or sells one lot, or waits one month. Then the letter is read again.
pub type Step = buy(Good) | sell(Good) | sail(Port) | wait | finish

// `clause` is the position of the clause that was followed, or none if custom decided.
pub data Choice { clause: Size?, step: Step }

fn step_for(order: Order, here: Situation) -> Step {
  match order {
    :buy(good, _) => :buy(good)
    :sell(good, _) => :sell(good)
    :sail(port) => :sail(port)
    :sail_where(good, extreme) =>
      :sail((best_quote(good, extreme, here.news) else panic("the clause didn't apply")).port)
    :wait(_) => :wait
  }
}

// With no clause to follow, a captain makes for home, and there sells whatever is aboard.
fn customary_step(here: Situation) -> Step {
  if here.port() != :kilwa {
    return if can_sail(here.port(), :kilwa, here.month()) { :sail(:kilwa) } else { :wait }
  }

  if Good.all.first_where(good => here.cargo.of(good) > 0) is some(good) {
    :sell(good)
  } else {
    :finish
  }
}

pub fn choose(letter: [Clause], here: Situation) -> Choice {
  // The captain follows the first clause that applies, and goes by custom only if none does.
  claim if result.clause is some(followed) {
    followed < letter.size
      and applies(letter[followed], here)
      and (every earlier in 0..followed { not applies(letter[earlier], here) })
      and is_as_ordered(result.step, letter[followed].order, here)
  } else {
    every clause in letter { not applies(clause, here) }
  }

  // By custom, a captain never buys, and only sells at Kilwa. Elsewhere the ship leaves for home as
  // soon as the wind allows.
  claim if result.clause is none {
    if here.port() == :kilwa {
      result.step is :sell(_) | :finish
    } else if can_sail(here.port(), :kilwa, here.month()) {
      result.step == :sail(:kilwa)
    } else {
      result.step == :wait
    }
  }

  // Whatever the letter says, the captain never attempts the impossible, or abandons a cargo.
  claim match result.step {
    :buy(good) => here.prices.of(good) <= here.purse and here.cargo.total() < here.hold
    :sell(good) => here.cargo.of(good) > 0
    :sail(port) => can_sail(here.port(), port, here.month())
    :wait => true
    :finish => here.port() == :kilwa and (every good: Good { here.cargo.of(good) <= 0 })
  }

  // No order sends a ship where a plain order to sail couldn't, under the same port and condition.
  claim if result.clause is some(followed) and result.step is :sail(port) {
    applies(Clause { ..letter[followed], order: :sail(port) }, here)
  }

  // Nobody leaves for the best market unless the news puts it strictly ahead of this one.
  claim if result.clause is some(followed)
      and letter[followed].order is :sail_where(good, extreme) {
    result.step is :sail(port)
      and is_better(extreme, here.news.of(port).scene.prices.of(good), here.prices.of(good))
  }

  // Once the ship is back at Kilwa, no clause applies, and all that's left is to sell the cargo.
  claim if here.has_sailed and here.port() == :kilwa {
    result.clause is none and result.step is :sell(_) | :finish
  }

  for position, clause in letter {
    if clause.obstacle(here) is none {
      return Choice { clause: position, step: step_for(clause.order, here) }
    }
  }

  Choice { clause: none, step: customary_step(here) }
}

spec fn is_as_ordered(step: Step, order: Order, here: Situation) -> Bool {
  match order {
    :buy(good, _) => step == :buy(good)
    :sell(good, _) => step == :sell(good)
    :sail(port) => step == :sail(port)
    :sail_where(good, extreme) => step is :sail(port) and is_best(port, good, extreme, here.news)
    :wait(_) => step == :wait
  }
}
