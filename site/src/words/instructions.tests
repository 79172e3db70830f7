import ../rules/ports { Port }

fn at(port: Port?, condition: Condition, order: Order) -> Text {
  clause_text(Clause { port, condition, order })
}

test "a sealed letter says just what each condition and order will do" {
  expect [
    at(none, :always, :buy(:gold, 66)),
    at(:aden, :price(:cloth, :above, 30), :sell(:porcelain, 90)),
    at(:aden, :price(:gold, :below, 70), :wait(1)),
    at(:aden, :cargo(:gold, :above, 5), :wait(2)),
    at(:aden, :cargo(:cloth, :below, 20), :sail(:cambay)),
    at(:aden, :purse(:above, 500), :sail(:cambay)),
    at(:aden, :purse(:below, 40), :sail(:kilwa)),
    at(:aden, :wind(:kusi), :sail(:cambay)),
    at(:aden, :wind(:kaskazi), :sail(:kilwa)),
    at(:aden, :heard_price(:hormuz, :gold, :above, 95), :sail(:cambay)),
    at(:aden, :heard_price(:hormuz, :cloth, :below, 25), :sail(:cambay)),
    at(:aden, :heard_pirates(:calicut), :sail(:cambay)),
    at(:kilwa, :always, :sail_where(:gold, :dearest)),
    at(none, :wind(:kusi), :sail_where(:cloth, :cheapest)),
  ]
    == [
      "At any port, buy gold at 66 or less.",
      "At Aden, if the price of cloth is above 30, sell porcelain at 90 or more.",
      "At Aden, if the price of gold is below 70, wait up to 1 month.",
      "At Aden, if you carry above 5 lots of gold, wait up to 2 months.",
      "At Aden, if you carry below 20 lots of cloth, sail for Cambay.",
      "At Aden, if your purse holds above 500, sail for Cambay.",
      "At Aden, if your purse holds below 40, sail for Kilwa.",
      "At Aden, if the wind blows north, sail for Cambay.",
      "At Aden, if the wind blows home, sail for Kilwa.",
      "At Aden, if the news from Hormuz puts gold above 95, sail for Cambay.",
      "At Aden, if the news from Hormuz puts cloth below 25, sail for Cambay.",
      "At Aden, if you hear of pirates off Calicut, sail for Cambay.",
      "At Kilwa, sail for where gold is dearest.",
      "At any port, if the wind blows north, sail for where cloth is cheapest.",
    ]
}
