// One ship's voyage, from the sealing of its letter to the sale of its last lot at home.
import json { Json }
import ./captains { Captain, Talent }
import ./clauses { Clause }
import ./fortune { Weather }
import ./goods { Good, PerGood }
import ./letter { Choice, Step, choose }
import ./market { Market, usual_weight }
import ./news { News }
import ./ports { Port, can_sail, months_between }
import ./shares { Coins, Settlement }
import ./situation { Situation }

part proofs/voyage

// What a captain is sent away with.
pub data Commission { captain: Captain, stake: Coins, letter: List<Clause> }
pub Commission is Json

fn Commission.wages_due(self, end: Situation) -> Coins { @captain.wages * end.months_away }

// How far the crew goes short, if this is how the voyage ends.
pub fn Commission.unpaid_wages(self, end: Situation) -> Coins {
  max(0, @wages_due(end) - end.purse)
}

// One choice in a journal, with what the captain knew on making it. A run of lots that are traded
// for the same reason is one entry, and `coins_by_lot` has what each of them added to the purse.
pub data Entry { situation: Situation, choice: Choice, coins_by_lot: List<Int> = [] }

pub fn Entry.lots(self) -> Size { @coins_by_lot.size }

// What the whole run added to the purse.
pub fn Entry.coins(self) -> Int { @coins_by_lot.sum() }

// What the captain knew at each reading of the letter that gave this choice, which for a run is
// before each of its lots. Within a run, only the price of the good that's traded moves.
pub fn Entry.readings(self) -> List<Situation> {
  var here = copy @situation, readings: List<Situation> = [@situation]
  lot = lot_traded(@choice.step) else return readings
  for next_coins in @coins_by_lot[1..] {
    _ = update_purse_and_hold(edit here, lot)
    here.prices.set(lot.good, next_coins.abs())
    readings.push(here)
  }

  readings
}

// One lot of a good. `sign` is 1 if it comes aboard, and -1 if it's sold.
data Lot { good: Good, sign: Int }

table lot_traded(step: Step) -> Lot? {
  :buy(good)  => Lot { good, sign: 1 }
  :sell(good) => Lot { good, sign: -1 }
  else        => none
}

// One crossing, with whatever storms and pirates took on the way.
pub data Passage {
  from: Port,
  to: Port,
  left: Int,
  landed: Int,
  was_becalmed: Bool = false,
  jettisoned: PerGood = PerGood {},
  plundered: PerGood = PerGood {},
  ransom: Int = 0,
}

pub type Stage = in_port | at_sea | finished

pub type Voyage {
  pub readonly commission: Commission,
  pub readonly began: Int,
  pub readonly stage: Stage = :in_port,
  pub readonly situation: Situation,
  pub readonly journal: List<Entry> = [],
  pub readonly passages: List<Passage> = [],
}
  // Every choice in the journal is the one that the letter gives for what the captain knew.
  claim every entry in @journal { entry.choice == choose(@commission.letter, entry.situation) }
  // Every single lot keeps to the price limit of the clause that it was traded under.
  claim every entry in @journal { keeps_limit_lot_by_lot(entry, @commission.letter) }
  // Every coin that has entered or left the purse is written down.
  claim @situation.purse
    == @commission.stake
      + @journal.sum(entry => entry.coins_by_lot.sum())
      - @passages.sum(passage => passage.ransom)
  // So is every lot that has come aboard or left, and every month in port or at sea.
  claim every good: Good {
    @situation.cargo.of(good)
      == @journal.sum(entry => lots_loaded(entry, good))
        - @passages.sum(passage => passage.jettisoned.of(good) + passage.plundered.of(good))
  }
  claim @situation.months_away
    == @journal.count(entry => entry.choice.step == :wait)
      + @passages.sum(passage => passage.landed - passage.left)
  // No sailing is left out of the journal, and nor is the end of the voyage.
  claim @journal.count(entry => entry.choice.step is :sail(_)) == @passages.size
  claim if @stage == :finished { @journal.last()?.choice.step == :finish }
  // That last line has the purse and the months that the crew is paid from.
  claim if @stage == :finished {
    @journal.last()?.situation.purse == @situation.purse
      and @journal.last()?.situation.months_away == @situation.months_away
  }
  claim is_shipshape(@situation) and @situation.hold == @commission.captain.hold
  // The months that the crew is paid for are those since the letter was sealed.
  claim @situation.months_away == @situation.month() - @began and @situation.months_away >= 0
  // A voyage only ends at Kilwa, with everything sold.
  claim if @stage == :finished {
    @situation.port() == :kilwa and @situation.cargo == PerGood {}
  }
  // Every crossing was begun on a wind that would last, and took its usual time but for a calm.
  claim every passage in @passages { keeps_to_the_wind(passage) }
  claim @situation.has_sailed == not @passages.is_empty()
  // The journal has a line at each end of a passage, unless the captain has yet to act at the last.
  claim every passage in @passages { has_line_at(@journal, passage.from, passage.left) }
  claim every passage in @passages {
    has_line_at(@journal, passage.to, passage.landed)
      or passage.to == @situation.port() and passage.landed == @situation.month()
  }
  // A ship at sea has the port and the month of its landfall, and meets no pirates before then.
  claim if @stage == :at_sea {
    @passages.last() is some(passage)
      and (passage.to, passage.landed) == (@situation.port(), @situation.month())
      and passage.plundered == PerGood {}
  }
  // Whatever its letter says, a ship that's sent in April can always make the second kaskazi home.
  claim if @began.floor_mod(12) == 0 { is_in_time(@situation) }

// This is negative for a sale.
spec fn lots_loaded(entry: Entry, good: Good) -> Int {
  if entry.choice.step == :buy(good) { return entry.lots() }
  if entry.choice.step == :sell(good) { -entry.lots() } else { 0 }
}

spec fn has_line_at(journal: [Entry], port: Port, month: Int) -> Bool {
  any entry in journal {
    entry.situation.port() == port and entry.situation.month() == month
  }
}

spec fn keeps_to_the_wind(passage: Passage) -> Bool {
  calm = if passage.was_becalmed { 1 } else { 0 }
  can_sail(passage.from, passage.to, passage.left)
    and passage.landed == passage.left + months_between(passage.from, passage.to) + calm
}

// The 25th month allows for a calm on the way home.
spec fn is_in_time(here: Situation) -> Bool {
  here.months_away + months_between(here.port(), :kilwa)
    <= if here.has_returned() { 25 } else { 24 }
}

spec fn keeps_limit_lot_by_lot(entry: Entry, letter: [Clause]) -> Bool {
  every coins in entry.coins_by_lot { is_within_limit(coins, entry.choice, letter) }
}

// No lot is given or taken for nothing. Only custom, which just sells, has no limit.
spec fn is_within_limit(coins: Int, choice: Choice, letter: [Clause]) -> Bool {
  position = choice.clause else return coins >= 1
  position < letter.size and match letter[position].order {
    :buy(_, at_most) => 1 <= -coins <= at_most
    :sell(_, at_least) => coins >= max(1, at_least)
    else => false
  }
}

// The captain isn't in debt, hasn't sold more than was aboard, and hasn't overloaded the ship.
spec fn is_shipshape(here: Situation) -> Bool {
  PerGood { cloth, gold, porcelain } = here.cargo
  here.purse >= 0
    and min(cloth, min(gold, porcelain)) >= 0
    and cloth + gold + porcelain <= here.hold
}

pub fn Voyage.new(take commission: Commission, take news: News) -> Voyage {
  proved require news.place == :kilwa
  claim result.commission == commission and result.began == news.month
  claim result.stage == :in_port and result.situation.news == news

  began = news.month
  prices = news.of(news.place).scene.prices
  situation = Situation { news, prices, purse: commission.stake, hold: commission.captain.hold }
  Voyage { commission, began, situation }
}

// Whether the ship is in port this month, or lands in it.
pub fn Voyage.is_due(self, month: Int) -> Bool {
  @stage != :finished and @situation.month() == month
}

// Trades for as long as the letter says to, and then waits, sails or ends the voyage.
pub fn Voyage.spend_month(edit self, edit market: Market, weather: Weather) {
  // A ship only deals in the market of the port where it lies.
  proved require @stage == :in_port and market.port == @situation.port()
  claim market.port == old market.port and market.town_prices == old market.town_prices
  claim @commission == old @commission and @began == old @began

  // Waiting takes a month and sailing at least one, and a ship that's home doesn't linger.
  claim match @stage {
    :in_port => @situation.month() == old @situation.month() + 1
    :at_sea => @situation.month() > old @situation.month()
    :finished => @situation.month() == old @situation.month()
  }

  claim if old @situation.has_returned() { @stage == :finished }

  // No letter keeps a captain trading forever, which would freeze the page.
  claim terminates

  loop {
    decreases (goods_unsold(@situation), lots_to_go(@situation))
    invariant @situation.news == old @situation.news
    invariant @situation.has_sailed == old @situation.has_sailed and @stage == :in_port

    @situation.prices = market.prices()
    entry = make_entry(edit @situation, edit market, @commission)
    step = entry.choice.step
    @journal.push(entry)
    match step {
      :buy(_) | :sell(_) => continue
      :wait => pass_month(edit @situation)
      :sail(port) => {
        @passages.push(cross(edit @situation, port, weather, @commission.captain.talent))
        @stage = :at_sea
      }
      :finish => @stage = :finished
    }

    return
  }
}

// Reads the letter and writes down the choice. If that's to buy or sell, this does so a lot at a
// time, until reading the letter again gives a different choice.
fn make_entry(edit here: Situation, edit market: Market, commission: Commission) -> Entry {
  proved require is_shipshape(here)
    and market.port == here.port()
    and here.prices == market.prices()
  proved require every good: Good { here.prices.of(good) >= 1 }
  claim keeps_limit_lot_by_lot(result, commission.letter)
  claim result.situation == old here and result.choice == choose(commission.letter, old here)
  claim is_shipshape(here) and here.hold == old here.hold
  claim here.purse == old here.purse + result.coins()
  claim every good: Good {
    here.cargo.of(good) == old here.cargo.of(good) + lots_loaded(result, good)
  }

  claim here.news == old here.news and here.months_away == old here.months_away
  claim here.has_sailed == old here.has_sailed
  claim market.port == old market.port and market.town_prices == old market.town_prices
  claim if result.choice.step is :buy(_) | :sell(_) {
    is_nearer_done(here, old here)
  } else {
    here == old here
  }

  claim terminates

  var entry = Entry { situation: here, choice: choose(commission.letter, here) }
  weight = if commission.captain.talent == :haggler { usual_weight / 2 } else { usual_weight }
  while choose(commission.letter, here) == entry.choice {
    decreases (goods_unsold(here), lots_to_go(here))
    invariant here == entry.situation or is_nearer_done(here, entry.situation)
    invariant here.prices == market.prices() and every good: Good { here.prices.of(good) >= 1 }
    invariant every good: Good {
      here.cargo.of(good) == entry.situation.cargo.of(good) + lots_loaded(entry, good)
    }

    invariant here.purse == entry.situation.purse + entry.coins_by_lot.sum()
    invariant keeps_limit_lot_by_lot(entry, commission.letter)

    lot = lot_traded(entry.choice.step) else break
    entry.coins_by_lot.push(trade_in_market(edit here, edit market, lot, weight))
  }

  entry
}

// Trades one lot, which moves its price by the captain's `weight`. Returns what the purse gained.
fn trade_in_market(edit here: Situation, edit market: Market, lot: Lot, weight: Int) -> Int {
  // The price that the captain judged by is this port's, as it stands after the last lot.
  proved require market.port == here.port() and here.prices == market.prices()

  coins = update_purse_and_hold(edit here, lot)
  market.press(lot.good, lot.sign * weight)
  here.prices = market.prices()
  coins
}

// The ship's side of a trade, at the price that the captain sees. Returns what the purse gained.
fn update_purse_and_hold(edit here: Situation, lot: Lot) -> Int {
  Lot { good, sign } = lot
  coins = -sign * here.prices.of(good)
  here.purse += coins
  here.cargo.add(good, sign)
  if sign > 0 and not here.bought_here.has(good) { here.bought_here.push(good) }
  if sign < 0 and not here.sold_here.has(good) { here.sold_here.push(good) }
  coins
}

fn pass_month(edit here: Situation) {
  here.news.pass_month()
  here.months_here += 1
  here.months_away += 1
}

// A passage of one month stays close to land, and always has fair weather.
fn cross(edit here: Situation, to: Port, weather: Weather, talent: Talent) -> Passage {
  proved require can_sail(here.port(), to, here.month())
  proved require here.months_away < 18 or to == :kilwa

  (from, left) = (here.port(), here.month())
  is_open_sea = months_between(from, to) > 1
  was_becalmed = is_open_sea and weather == :calm and talent != :pilot
  is_storm_tossed = is_open_sea and weather == :storm and talent != :stower

  var news = here.news.carried_to(to)
  if was_becalmed { news.pass_month() }
  landed = news.month
  jettisoned = if is_storm_tossed { take_part(edit here.cargo, 5) } else { PerGood {} }
  here = Situation {
    ..here,
    news,
    bought_here: [],
    sold_here: [],
    months_here: 0,
    months_away: here.months_away + landed - left,
    has_sailed: true,
  }

  Passage { from, to, left, landed, was_becalmed, jettisoned }
}

// Hears the port's news, and meets any pirates that lie off it if the ship is just landing.
pub fn Voyage.go_ashore(edit self, port_news: News) {
  // A captain only hears what's known in this very port, this very month.
  proved require port_news.place == @situation.port() and port_news.month == @situation.month()
  claim @situation.port() == port_news.place and @situation.month() == port_news.month
  claim @stage == if old @stage == :at_sea { Stage.in_port } else { old @stage }
  claim @commission == old @commission and @began == old @began

  @situation.news.hear(port_news)
  if @stage != :at_sea { return }
  @stage = :in_port

  has_pirates = port_news.of(port_news.place).scene.happening == :pirates
  if has_pirates and @commission.captain.talent != :guarded and @passages.pop() is some(passage) {
    ransom = @situation.purse / 4
    @situation.purse -= ransom
    plundered = take_part(edit @situation.cargo, 4)
    @passages.push(Passage { ..passage, plundered, ransom: passage.ransom + ransom })
  }
}

// Takes one lot in every `out_of` from each good, and returns what was taken.
fn take_part(edit cargo: PerGood, out_of: Int) -> PerGood {
  taken = PerGood.from(good => cargo.of(good) / out_of)
  cargo = PerGood.from(good => cargo.of(good) - taken.of(good))
  taken
}

// How the purse is divided, once the voyage has finished.
pub fn Voyage.settlement(self) -> Settlement {
  claim result.wages
      + result.stake_repaid
      + result.house
      + result.captain
      + result.crew
      + result.alms
    == @situation.purse

  // The crew is paid this captain's wages for every month away, as far as the purse goes.
  spec months = @situation.month() - @began
  claim result.wages == min(@situation.purse, @commission.captain.wages * months)
  claim result.stake_repaid == min(@commission.stake, @situation.purse - result.wages)

  // The profit is what's left after the wages and this voyage's stake, and the shares are those
  // that this captain agreed to.
  spec gain = max(0, @situation.purse - result.wages - @commission.stake)
  claim result.captain == gain * @commission.captain.qirats / 24 and result.crew == gain * 2 / 24
  claim result.house == gain * (22 - @commission.captain.qirats) / 24

  wages_due = @commission.wages_due(@situation)
  shares.settle(@situation.purse, @commission.stake, wages_due, @commission.captain.qirats)
}

// What the house makes once the voyage has finished, which is negative for a loss.
pub fn Voyage.gain(self) -> Int { @settlement().paid_to_house() - @commission.stake }

// How far the crew goes short, once the voyage has finished.
pub fn Voyage.unpaid_wages(self) -> Coins {
  // Every month's wages are either paid or owned up to.
  claim @settlement().wages + result == @commission.captain.wages * (@situation.month() - @began)

  // The crew only goes short if it has the whole purse, so the house has lost all of its stake.
  claim if result > 0 {
    @settlement().wages == @situation.purse and @settlement().paid_to_house() == 0
  }

  @commission.unpaid_wages(@situation)
}
