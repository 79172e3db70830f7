// A slow, plain model of the ocean, for the tests to compare the game with. It takes its luck from
// Fortune and its captains from their table, which other tests pin. It calls none of the game's
// rules, and mustn't be merged with them, or one slip would change both.
import ./best_market { Extreme }
import ./clauses { Clause, Condition, Side }
import ./fortune { Fortune }
import ./goods { Good }
import ./letter { Step }
import ./ports { Port }
import ./voyage { Commission, Entry, Voyage }

const lanes: List<(Port, Port, Int)> = [
  (:kilwa, :mogadishu, 1), (:mogadishu, :aden, 1), (:mogadishu, :hormuz, 2),
  (:mogadishu, :cambay, 2), (:mogadishu, :calicut, 2), (:aden, :hormuz, 1), (:hormuz, :cambay, 1),
  (:cambay, :calicut, 1), (:calicut, :malacca, 2),
]

fn shortest_ways() -> List<List<Int>> {
  var months = List.filled_by(7, from => List.filled_by(7, to => if from == to { 0 } else { 99 }))
  for _ in 0..7 {
    for (one, other, length) in lanes {
      for edit row in months {
        row[Int(one)] = min(row[Int(one)], row[Int(other)] + length)
        row[Int(other)] = min(row[Int(other)], row[Int(one)] + length)
      }
    }
  }

  months
}

const distances = shortest_ways()
const reaches = [0, 1, 2, 2, 2, 2, 3]

fn blows_north(month: Int) -> Bool { month.floor_mod(12) < 6 }

fn has_wind(from: Port, to: Port, month: Int) -> Bool {
  north = reaches[Int(to)] - reaches[Int(from)]
  months = List.filled_by(distances[Int(from)][Int(to)], passed => month + passed)
  from != to and (north == 0 or months.all(it => blows_north(it) == (north > 0)))
}

// One lot, one month's wait, one sailing or the end. `dates` are those of the captain's news.
pub data Deed { port: Port, month: Int, clause: Int?, step: Step, coins: Int, dates: List<Int> }

// The reading of the letter that led to a deed. `met` has the positions of the clauses for this
// port whose conditions were true, and `applying` those that applied. No clause is read once
// the ship is home.
pub data Reading { followed: Int?, cargo: List<Int>, met: List<Int>, applying: List<Int> }

pub data Ship {
  commission: Commission,
  began: Int,
  port: Port = :kilwa,
  // The month in which it next acts.
  due: Int,
  landed: Int,
  purse: Int,
  cargo: List<Int> = [0, 0, 0],
  dates: List<Int>,
  deeds: List<Deed> = [],
  readings: List<Reading> = [],
  has_sailed: Bool = false,
  is_finished: Bool = false,
}

// A piece of news is just the month in which it was true, since Fortune can say what it was.
pub data PlainOcean {
  fortune: Fortune,
  month: Int = -24,
  pressure: List<List<Int>> = List.filled(7, List.filled(3, 0)),
  dates: List<List<Int>> = List.filled(7, List.filled(7, -30)),
  mail: List<(Port, Int, List<Int>)> = [],
  ships: List<Ship> = [],
}

pub fn PlainOcean.new(seed: Int) -> PlainOcean {
  var ocean = PlainOcean { fortune: Fortune { seed } }
  while ocean.month < 0 { ocean.pass_month() }
  ocean
}

pub fn PlainOcean.launch(edit self, commission: Commission) {
  now = @month
  @ships.push(Ship {
    commission,
    began: now,
    due: now,
    landed: now,
    purse: commission.stake,
    dates: @dates[0],
  })
}

fn PlainOcean.price(self, port: Port, good: Good) -> Int {
  lots_to_double = match port {
    :kilwa => [400, 640, 220]
    :mogadishu => [140, 140, 120]
    else => [240, 260, 180]
  }

  town = @fortune.scene(port, @month).prices.of(good)
  (depth, pressure) = (2 * lots_to_double[Int(good)], @pressure[Int(port)][Int(good)])
  (over, under) = (town * (depth + max(0, pressure)), depth + max(0, -pressure))
  max(1, (2 * over + under) / (2 * under))
}

fn is_beyond(number: Int, side: Side, bound: Int) -> Bool {
  number != bound and (number > bound) == (side == :above)
}

fn PlainOcean.is_met(self, condition: Condition, ship: Ship) -> Bool {
  match condition {
    :always => true
    :price(good, side, bound) => is_beyond(@price(ship.port, good), side, bound)
    :cargo(good, side, bound) => is_beyond(ship.cargo[Int(good)], side, bound)
    :purse(side, bound) => is_beyond(ship.purse, side, bound)
    :wind(wind) => blows_north(@month) == (wind == :kusi)
    :heard_price(port, good, side, bound) =>
      is_beyond(@fortune.scene(port, ship.dates[Int(port)]).prices.of(good), side, bound)
    :heard_pirates(port) => @fortune.scene(port, ship.dates[Int(port)]).happening == :pirates
  }
}

fn Ship.did_here(self, step: Step) -> Bool {
  @deeds.any(deed => deed.month >= @landed and deed.step == step)
}

// Looks at the nearest ports first, and each distance in the table's order. A port only takes the
// lead with a better price than any so far, starting with the one here.
fn PlainOcean.better_market(self, good: Good, extreme: Extreme, ship: Ship) -> Port? {
  side = if extreme == :dearest { Side.above } else { Side.below }
  var leader: Port? = none, to_beat = @price(ship.port, good)
  for months in 1..=6 {
    for port in Port.all {
      if distances[Int(ship.port)][Int(port)] != months { continue }
      heard = @fortune.scene(port, ship.dates[Int(port)]).prices.of(good)
      if has_wind(ship.port, port, @month) and is_beyond(heard, side, to_beat) {
        (leader, to_beat) = (some(port), heard)
      }
    }
  }

  leader
}

fn PlainOcean.step_under(self, clause: Clause, ship: Ship) -> Step? {
  if ship.has_sailed and ship.port == :kilwa { return none }
  if (clause.port else ship.port) != ship.port or not @is_met(clause.condition, ship) {
    return none
  }

  is_in_term = @month - ship.began < 18
  has_room = ship.cargo.sum() < ship.commission.captain.hold
  match clause.order {
    :buy(good, limit)
      if @price(ship.port, good) <= min(limit, ship.purse) and has_room => if ship.did_here(
        :sell(good)
      ) {
        none
      } else {
        :buy(good)
      }
    :sell(good, limit)
      if @price(ship.port, good) >= limit and ship.cargo[Int(good)] > 0 => if ship.did_here(
        :buy(good)
      ) {
        none
      } else {
        :sell(good)
      }
    :sail(port) if is_in_term and has_wind(ship.port, port, @month) => :sail(port)
    :sail_where(good, extreme) if is_in_term => :sail(try @better_market(good, extreme, ship))
    :wait(months) if is_in_term and @month - ship.landed < months => :wait
    else => none
  }
}

fn PlainOcean.next_step(self, ship: Ship) -> (Int?, Step) {
  for position, clause in ship.commission.letter {
    if @step_under(clause, ship) is some(step) { return (position, step) }
  }

  if has_wind(ship.port, :kilwa, @month) { return (none, :sail(:kilwa)) }
  if ship.port != :kilwa { return (none, :wait) }
  unsold = Good.all.first_where(good => ship.cargo[Int(good)] > 0) else return (none, :finish)
  (none, :sell(unsold))
}

fn PlainOcean.reading(self, followed: Int?, ship: Ship) -> Reading {
  var reading = Reading { followed, cargo: ship.cargo, met: [], applying: [] }
  if ship.has_sailed and ship.port == :kilwa { return reading }
  for position, clause in ship.commission.letter {
    if (clause.port else ship.port) != ship.port { continue }
    if @is_met(clause.condition, ship) { reading.met.push(position) }
    if @step_under(clause, ship) is not none { reading.applying.push(position) }
  }

  reading
}

fn PlainOcean.act(edit self, number: Int) {
  var ship = @ships[number]
  captain = ship.commission.captain
  while ship.due == @month and not ship.is_finished {
    (clause, step) = @next_step(ship)
    ship.readings.push(@reading(clause, ship))
    var deed = Deed { port: ship.port, month: @month, clause, step, coins: 0, dates: ship.dates }
    match step {
      :buy(good) | :sell(good) => {
        lots = if step is :buy(_) { 1 } else { -1 }
        deed.coins = -lots * @price(ship.port, good)
        ship.purse += deed.coins
        ship.cargo[Int(good)] += lots
        @pressure[Int(ship.port)][Int(good)] += if captain == :ramisht { lots } else { 2 * lots }
      }
      :sail(to) => {
        months = distances[Int(ship.port)][Int(to)]
        weather = if months >= 2 { @fortune.weather(ship.port, @month) } else { :fair }
        if weather == :storm and captain != :zuhura { ship.cargo = ship.cargo.map(n => n - n / 5) }
        ship.due += months + if weather == :calm and captain != :kanji { 1 } else { 0 }
        (ship.port, ship.landed, ship.has_sailed) = (to, ship.due, true)
      }
      :wait => ship.due += 1
      :finish => ship.is_finished = true
    }

    ship.deeds.push(deed)
  }

  @ships[number] = ship
}

fn fresher(ours: [Int], theirs: [Int]) -> List<Int> {
  List.filled_by(7, port => max(ours[port], theirs[port]))
}

pub fn PlainOcean.pass_month(edit self) {
  for number in 0..@ships.size { @act(number) }
  for (one, other, length) in lanes {
    for (from, to) in [(one, other), (other, one)] {
      if has_wind(from, to, @month) and @fortune.has_sailing(from, to, @month) {
        @mail.push((to, @month + length, @dates[Int(from)]))
      }
    }
  }

  @month += 1
  now = @month
  @pressure = @pressure.map(market => market.map(pressure => pressure * 3 / 4))
  for port in 0..7 { @dates[port][port] = now }
  for (port, due, dates) in @mail + @ships.map(ship => (ship.port, ship.due, ship.dates)) {
    if due == now { @dates[Int(port)] = fresher(@dates[Int(port)], dates) }
  }

  for number in 0..@ships.size {
    edit ship = @ships[number]
    if ship.due != now { continue }
    ship.dates = @dates[Int(ship.port)]
    if ship.landed != now { continue }
    has_pirates = @fortune.scene(ship.port, now).happening == :pirates
    if has_pirates and ship.commission.captain != :mithqal {
      ship.purse -= ship.purse / 4
      ship.cargo = ship.cargo.map(lots => lots - lots / 4)
    }

    if ship.port == :kilwa { @act(number) }
  }
}

pub fn deeds_of(voyage: Voyage) -> List<Deed> { deeds_in(voyage.journal) }

// A run of lots is one entry of a journal, and a deed for each lot here.
pub fn deeds_in(journal: [Entry]) -> List<Deed> {
  journal.flat_map(entry => {
    here = entry.situation
    by_lot: List<Int> = if entry.lots() == 0 { [0] } else { entry.coins_by_lot }
    by_lot.map(coins => Deed {
      port: here.port(),
      month: here.month(),
      clause: entry.choice.clause.map(position => Int(position)),
      step: entry.choice.step,
      coins,
      dates: here.news.reports.map(report => report.month),
    })
  })
}
