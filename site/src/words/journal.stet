// A captain's journal, in the captain's words.
import ../rules/best_market { Extreme, best_quote }
import ../rules/calendar
import ../rules/clauses { Clause, Condition, Obstacle }
import ../rules/goods { Good, PerGood }
import ../rules/ports { Port }
import ../rules/situation { Situation }
import ../rules/voyage { Commission, Entry, Passage }
import ./phrases

// One call at a port. The first, at Kilwa, has no passage before it.
pub data Stay { passage: Passage?, entries: List<Entry> }

pub fn Stay.on_landing(self) -> read Situation { @entries[0].situation }

// Divides a journal into its calls. An unfinished trial's can end with a sailing, which then has no
// passage and begins no call.
pub fn stays(entries: [Entry], passages: [Passage]) -> List<Stay> {
  var calls: List<Stay> = [Stay { passage: none, entries: [] }]
  for position, entry in entries {
    calls[calls.size - 1].entries.push(entry)
    if entry.choice.step is :sail(_) and position < entries.size - 1 {
      calls.push(Stay { passage: passages[calls.size - 1], entries: [] })
    }
  }

  calls
}

pub fn lots(count: Int, good: Good) -> Text { "{count.with_noun("lot", "lots")} of {good.name}" }

fn cargo_words(cargo: PerGood) -> List<Text> {
  Good.all.filter(good => cargo.of(good) > 0).map(good => lots(cargo.of(good), good))
}

pub fn deed(commission: Commission, entry: Entry) -> Text {
  each = (F64(entry.coins().abs()) / F64(max(1, entry.lots()))).to_fixed(0)
  is_custom = entry.choice.clause is none
  match entry.choice.step {
    :buy(good) => "Bought {lots(entry.lots(), good)}, at about {each}."
    :sell(good) => "Sold {lots(entry.lots(), good)}, at about {each}."
    :sail(port) => "Sailed for {port.label}{why_chosen(port, commission.letter, entry)}."
    :wait => if is_custom {
      "Waited a month for the wind home."
    } else {
      "Waited a month, as told."
    }
    :finish => paying_off(commission.unpaid_wages(entry.situation))
  }
}

fn paying_off(unpaid_wages: Int) -> Text {
  if unpaid_wages == 0 { return "Paid off the crew, and brought you the purse." }
  "Gave the crew what there was, and left it {phrases.dinars(unpaid_wages)} short."
}

// This is empty unless the letter left the captain to choose the port.
fn why_chosen(port: Port, letter: [Clause], entry: Entry) -> Text {
  position = entry.choice.clause else return ""
  :sail_where(good, extreme) = letter[position].order else return ""
  price = entry.situation.news.of(port).scene.prices.of(good)
  ", chosen as the {extreme.name} for {good.name}, at {price} by my news"
}

pub fn mishaps(passage: Passage) -> List<Text> {
  var lines = List<Text>()
  if passage.was_becalmed { lines.push("We lay becalmed, and lost a month.") }
  if passage.jettisoned.total() > 0 {
    lines.push("In a storm we threw {phrases.listed(cargo_words(passage.jettisoned))} overboard.")
  }

  var loot = cargo_words(passage.plundered)
  if passage.ransom > 0 { loot.push(phrases.dinars(passage.ransom)) }
  if not loot.is_empty() { lines.push("Pirates took {phrases.listed(loot)}.") }
  lines
}

pub fn circumstances(here: Situation) -> Text {
  aboard = phrases.listed([phrases.dinars(here.purse)] + cargo_words(here.cargo))
  "Cloth was {here.prices.cloth}, gold {here.prices.gold} and porcelain {here.prices.porcelain}. I had {aboard}."
}

// Why a clause didn't apply.
pub fn excuse(clause: Clause, obstacle: Obstacle, here: Situation) -> Text {
  match (obstacle, clause.order) {
    (:voyage_over, _) => "We were home by then, where the letter has no more force."
    (:other_port, _) => "It was for another port."
    (:condition_unmet, _) => fact(clause.condition, here)
    (:too_dear, :buy(good, limit)) =>
      "{good.label} cost {here.prices.of(good)}, above your {limit}."
    (:too_cheap, :sell(good, limit)) =>
      "{good.label} fetched {here.prices.of(good)}, below your {limit}."
    (:none_aboard, :sell(good, _)) => "I had no {good.name}."
    (:foul_wind, :sail(port)) => wind_fact(port, here)
    (:no_port, _) => "There was no port to choose, as the wind allowed no passage."
    (:none_better, :sail_where(good, extreme)) => market_fact(good, extreme, here)
    (:too_little_coin, _) => "I had only {phrases.dinars(here.purse)}."
    (:hold_full, _) => "The hold was full."
    (:sold_here, _) => "I don’t buy back what I’ve just sold."
    (:bought_here, _) => "I don’t sell what I’ve just bought."
    (:lapsed, _) => "Orders to sail or wait lapse after {clauses.term_months} months."
    (:already_there, _) => "I was there already."
    (:waited_enough, _) => "I had already waited {phrases.months(here.months_here)}."
    else => panic("that obstacle belongs to another kind of order")
  }
}

fn wind_fact(port: Port, here: Situation) -> Text {
  is_fair = ports.wind_needed(here.port(), port) == calendar.wind_in(here.month())
  if is_fair {
    "The wind would not have lasted to {port.label}."
  } else {
    "The wind was against {port.label}."
  }
}

fn market_fact(good: Good, extreme: Extreme, here: Situation) -> Text {
  best = best_quote(good, extreme, here.news) else panic("there was no port to choose")
  better = if extreme == :dearest { "dearer" } else { "cheaper" }
  "No port was {better}, of those that the wind allowed. {good.label} was {here.prices.of(good)} here, and by my news {best.price} at {best.port.label}."
}

fn fact(condition: Condition, here: Situation) -> Text {
  match condition {
    :always => ""
    :price(good, _, _) => "{good.label} was {here.prices.of(good)}."
    :cargo(good, _, _) => "I carried {lots(here.cargo.of(good), good)}."
    :purse(..) => "My purse held {phrases.dinars(here.purse)}."
    :wind(wanted) => "The wind blew {if wanted == :kusi { "home" } else { "north" }}."
    :heard_price(port, good, _, _) => {
      report = here.news.of(port)
      "My news of {port.label}, from {calendar.date(report.month)}, put {good.name} at {report.scene.prices.of(good)}."
    }
    :heard_pirates(port) =>
      "My news of {port.label}, from {calendar.date(here.news.of(port).month)}, told of no pirates."
  }
}

// The clauses that were read and passed over before a choice, by position, with the reason for
// each.
pub fn passed_over(letter: [Clause], entry: Entry) -> List<(Int, Text)> {
  readings = entry.readings()
  List.filled_by(
    entry.choice.clause else letter.size,
    position => (position, reasons_over_run(letter[position], readings)),
  )
}

// What stands in a clause's way can change during a run of lots, and each change is told.
fn reasons_over_run(clause: Clause, readings: [Situation]) -> Text {
  var text = "", told: Obstacle? = none
  for traded, here in readings {
    obstacle = clause.obstacle(here) else panic("the captain skipped a clause")
    if obstacle == told { continue }
    if traded > 0 { text.add(" After {traded.with_noun("lot", "lots")}: ") }
    text.add(excuse(clause, obstacle, here))
    told = obstacle
  }

  text
}
