// A clause in the words of a sealed letter.
import ../rules/clauses { Clause, Condition, Order }
import ./phrases

fn condition_text(condition: Condition) -> Text {
  match condition {
    :always => ""
    :price(good, side, bound) => " if the price of {good.name} is {side.name} {bound},"
    :cargo(good, side, bound) => " if you carry {side.name} {bound} lots of {good.name},"
    :purse(side, bound) => " if your purse holds {side.name} {bound},"
    :wind(:kusi) => " if the wind blows north,"
    :wind(:kaskazi) => " if the wind blows home,"
    :heard_price(port, good, side, bound) =>
      " if the news from {port.label} puts {good.name} {side.name} {bound},"
    :heard_pirates(port) => " if you hear of pirates off {port.label},"
  }
}

fn order_text(order: Order) -> Text {
  match order {
    :buy(good, limit) => "buy {good.name} at {limit} or less"
    :sell(good, limit) => "sell {good.name} at {limit} or more"
    :sail(port) => "sail for {port.label}"
    :sail_where(good, extreme) => "sail for where {good.name} is {extreme.name}"
    :wait(months) => "wait up to {phrases.months(months)}"
  }
}

pub fn clause_text(clause: Clause) -> Text {
  "At {clause.port?.label else "any port"},{condition_text(clause.condition)} {order_text(clause.order)}."
}
