// Sensible first values for the parts of a clause, from what's known in Kilwa.
import ./clauses { Amount, Clause, Condition, Order }
import ./goods { Good }
import ./news { News }
import ./ports { Port }

pub table ConditionKind | label: Str {
  always                | "always"
  price                 | "if the price of"
  cargo                 | "if you carry"
  purse                 | "if your purse holds"
  wind                  | "if the wind blows"
  heard_price           | "if the news from"
  heard_pirates         | "if you hear of pirates off"
}

pub table OrderKind | label: Str {
  buy               | "buy"
  sell              | "sell"
  sail              | "sail for"
  sail_where        | "sail for where"
  wait              | "wait"
}

pub table condition_kind(condition: Condition) -> ConditionKind {
  :always           => :always
  :price(..)        => :price
  :cargo(..)        => :cargo
  :purse(..)        => :purse
  :wind(_)          => :wind
  :heard_price(..)  => :heard_price
  :heard_pirates(_) => :heard_pirates
}

pub table order_kind(order: Order) -> OrderKind {
  :buy(..)        => :buy
  :sell(..)       => :sell
  :sail(_)        => :sail
  :sail_where(..) => :sail_where
  :wait(_)        => :wait
}

// The last known price in a port, or the average of them all for a clause that names no port.
pub fn known_price(known: News, port: Port?, good: Good) -> Amount {
  if port is some(named) { return known.of(named).scene.prices.of(good) }
  known.reports.sum(report => report.scene.prices.of(good)) / known.reports.size
}

// A limit leaves some room for the price to have moved since the letter was written.
pub fn buying(known: News, port: Port?, good: Good) -> Order {
  :buy(good, known_price(known, port, good) * 115 / 100)
}

pub fn selling(known: News, port: Port?, good: Good) -> Order {
  :sell(good, known_price(known, port, good) * 85 / 100)
}

fn good_in(order: Order) -> Good {
  match order {
    :buy(good, _) | :sell(good, _) | :sail_where(good, _) => good
    else => :gold
  }
}

pub fn order_for(kind: OrderKind, clause: Clause, known: News) -> Order {
  match kind {
    :buy => buying(known, clause.port, good_in(clause.order))
    :sell => selling(known, clause.port, good_in(clause.order))
    :sail => :sail(if clause.port == :calicut { :cambay } else { :calicut })
    :sail_where => :sail_where(good_in(clause.order), :dearest)
    :wait => :wait(1)
  }
}

pub fn condition_for(kind: ConditionKind, clause: Clause, known: News) -> Condition {
  good = good_in(clause.order)
  destination = if clause.order is :sail(port) { port } else { Port.calicut }
  match kind {
    :always => :always
    :price => :price(good, :below, known_price(known, clause.port, good))
    :cargo => :cargo(good, :above, 0)
    :purse => :purse(:above, 500)
    :wind => :wind(:kusi)
    :heard_price => :heard_price(destination, good, :above, known_price(known, destination, good))
    :heard_pirates => :heard_pirates(destination)
  }
}

// A new clause carries on from where the last one leaves the ship.
pub fn next_clause(letter: [Clause], known: News) -> Clause {
  last = letter.last() else return Clause { port: :kilwa, order: buying(known, :kilwa, :gold) }
  match last.order {
    :sail(port) => Clause { port, order: selling(known, port, :gold) }
    :sail_where(good, :dearest) => Clause { port: none, order: selling(known, none, good) }
    :sail_where(good, :cheapest) => Clause { port: none, order: buying(known, none, good) }
    :sell(..) => Clause { port: last.port, order: buying(known, last.port, :cloth) }
    else => Clause { port: last.port, order: order_for(:sail, last, known) }
  }
}
