// The clauses that a letter of instruction is made of, and when each one applies.
import json { Json }
import ./best_market { Extreme, best_quote, is_better }
import ./calendar { Wind }
import ./goods { Good }
import ./ports { Port }
import ./situation { Situation }

// After this long, orders to sail or wait no longer apply, so no letter can keep a ship out
// forever.
pub const term_months = 18

pub const least_amount = 0
pub const greatest_amount = 99_999
pub const shortest_wait = 1
pub const longest_wait = 12

pub type Amount = Int where least_amount <= it <= greatest_amount
pub type Months = Int where shortest_wait <= it <= longest_wait

pub type Side = above | below

pub type Condition =
  | always
  | price(Good, Side, Amount)
  | cargo(Good, Side, Amount)
  | purse(Side, Amount)
  | wind(Wind)
  | heard_price(Port, Good, Side, Amount)
  | heard_pirates(Port)

pub type Order =
  | buy(Good, at_most: Amount)
  | sell(Good, at_least: Amount)
  | sail(Port)
  | sail_where(Good, Extreme)
  | wait(Months)

// A clause with no port is for every port.
pub data Clause { port: Port?, condition: Condition = :always, order: Order }
pub Clause is Json

// Why a clause doesn't apply.
pub type Obstacle =
  | voyage_over
  | other_port
  | condition_unmet
  | sold_here
  | hold_full
  | too_dear
  | too_little_coin
  | none_aboard
  | bought_here
  | too_cheap
  | lapsed
  | already_there
  | foul_wind
  | no_port
  | none_better
  | waited_enough

fn Side.compares(self, number: Int, bound: Int) -> Bool {
  if self == :above { number > bound } else { number < bound }
}

fn Condition.holds(self, here: Situation) -> Bool {
  match self {
    :always => true
    :price(good, side, bound) => side.compares(here.prices.of(good), bound)
    :cargo(good, side, bound) => side.compares(here.cargo.of(good), bound)
    :purse(side, bound) => side.compares(here.purse, bound)
    :wind(wind) => calendar.wind_in(here.month()) == wind
    :heard_price(port, good, side, bound) =>
      side.compares(here.news.of(port).scene.prices.of(good), bound)
    :heard_pirates(port) => here.news.of(port).scene.happening == :pirates
  }
}

// A captain never undoes a trade in the port where it was made. Otherwise a pair of clauses could
// buy and sell the same lot without end.
fn Order.obstacle(self, here: Situation) -> Obstacle? {
  match self {
    :buy(good, at_most) => {
      if here.sold_here.has(good) { return :sold_here }
      if here.cargo.total() >= here.hold { return :hold_full }
      if here.prices.of(good) > at_most { return :too_dear }
      if here.prices.of(good) > here.purse { return :too_little_coin }
    }
    :sell(good, at_least) => {
      if here.cargo.of(good) <= 0 { return :none_aboard }
      if here.bought_here.has(good) { return :bought_here }
      if here.prices.of(good) < at_least { return :too_cheap }
    }
    :sail(port) => {
      if here.months_away >= term_months { return :lapsed }
      if port == here.port() { return :already_there }
      if not ports.can_sail(here.port(), port, here.month()) { return :foul_wind }
    }
    :sail_where(good, extreme) => {
      if here.months_away >= term_months { return :lapsed }
      best = best_quote(good, extreme, here.news) else return :no_port
      if extreme.rank(best.price) >= extreme.rank(here.prices.of(good)) { return :none_better }
    }
    :wait(months) => {
      if here.months_away >= term_months { return :lapsed }
      if here.months_here >= months { return :waited_enough }
    }
  }

  none
}

// This is none if the clause applies.
pub fn Clause.obstacle(self, here: Situation) -> Obstacle? {
  claim (result is none) == applies(self, here)

  if here.has_returned() { return :voyage_over }
  if @port is some(port) and port != here.port() { return :other_port }
  if not @condition.holds(here) { return :condition_unmet }
  @order.obstacle(here)
}

// A clause applies if it's for this port, its condition is true and its order can be carried out.
// None does once the ship is back at Kilwa.
pub spec fn applies(clause: Clause, here: Situation) -> Bool {
  is_here = clause.port is none or clause.port == here.port()
  is_possible = match clause.order {
    :buy(good, at_most) => here.prices.of(good) <= min(at_most, here.purse)
      and here.cargo.cloth + here.cargo.gold + here.cargo.porcelain < here.hold
      and not here.sold_here.has(good)
    :sell(good, at_least) => here.prices.of(good) >= at_least
      and here.cargo.of(good) > 0
      and not here.bought_here.has(good)
    :sail(port) => here.months_away < 18 and ports.can_sail(here.port(), port, here.month())
    :sail_where(good, extreme) => here.months_away < 18 and any port: Port {
      ports.can_sail(here.port(), port, here.month())
        and is_better(extreme, here.news.of(port).scene.prices.of(good), here.prices.of(good))
    }
    :wait(months) => here.months_away < 18 and here.months_here < months
  }

  is_back = here.has_sailed and here.port() == :kilwa
  is_here and is_true(clause.condition, here) and is_possible and not is_back
}

// What each condition means. This shares no code with `Condition.holds`, which it judges.
spec fn is_true(condition: Condition, here: Situation) -> Bool {
  match condition {
    :always => true
    :price(good, :above, bound) => here.prices.of(good) > bound
    :price(good, :below, bound) => here.prices.of(good) < bound
    :cargo(good, :above, bound) => here.cargo.of(good) > bound
    :cargo(good, :below, bound) => here.cargo.of(good) < bound
    :purse(:above, bound) => here.purse > bound
    :purse(:below, bound) => here.purse < bound
    :wind(:kusi) => here.month().floor_mod(12) < 6
    :wind(:kaskazi) => here.month().floor_mod(12) >= 6
    :heard_price(port, good, :above, bound) => here.news.of(port).scene.prices.of(good) > bound
    :heard_price(port, good, :below, bound) => here.news.of(port).scene.prices.of(good) < bound
    :heard_pirates(port) => here.news.of(port).scene.happening == :pirates
  }
}
