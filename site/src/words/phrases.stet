// Small pieces of English that several parts of the page share.
import ../rules/calendar { Wind }

pub fn capitalized(text: Str) -> Text { text[..1].upper_ascii() + text[1..] }

pub fn months(count: Int) -> Text { count.with_noun("month", "months") }

pub fn age(months_old: Int) -> Text {
  if months_old == 0 { "today" } else { "{months(months_old)} old" }
}

pub table wind(blowing: Wind) -> Str {
  :kusi    => "the kusi blows north"
  :kaskazi => "the kaskazi blows home"
}

pub fn dinars(coins: Int) -> Text {
  if coins == 1 { "1 dinar" } else { "{coins.with_commas()} dinars" }
}

pub fn signed(coins: Int) -> Text {
  "{if coins < 0 { "−" } else { "+" }}{coins.abs().with_commas()}"
}

// Gives "a", "a and b" or "a, b and c".
pub fn listed(items: [Text]) -> Text {
  if items.size < 2 { return items.join("") }
  "{items[..items.size - 1].join(", ")} and {items[items.size - 1]}"
}
