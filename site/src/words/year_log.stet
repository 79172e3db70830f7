// What Kilwa saw and heard in a year.
import ../rules/calendar
import ../rules/house { Delivery, Homecoming, House, Venture }
import ../rules/voyage { Passage, Voyage }
import ./correspondence

pub type Event = homecoming(Homecoming) | word(Text)

pub data Item { month: Int, event: Event }

// The ships and the news that came after the month `since`, in order.
pub fn items(house: House, since: Int) -> List<Item> {
  ships = house.homecomings()
    .filter(home => home.voyage.began >= since or home.month() > since)
    .map(home => Item { month: home.month(), event: :homecoming(home) })

  var words = List<Item>()
  for position, delivery in house.letter_book {
    if delivery.received <= since { continue }
    for text in changes_in(delivery, house.letter_book[..position]) {
      words.push(Item { month: delivery.received, event: :word(text) })
    }
  }

  (ships + words).sorted_by(item => item.month)
}

// A letter is worth a line for a happening that has ended, and a line for one that has begun.
fn changes_in(delivery: Delivery, earlier: [Delivery]) -> List<Text> {
  report = delivery.report
  last = earlier.last_where(it => it.report.port == report.port) else return []
  (before, now) = (last.report.scene.happening, report.scene.happening)
  if before == now { return [] }

  source = if report.port == :kilwa { "In town" } else { "From {report.port.label}" }
  var lines = List<Text>()
  if before is some(ended) { lines.push("{source}: {correspondence.all_clear(ended)}") }
  if now is some(begun) { lines.push("{source}: {correspondence.gossip(begun)}") }
  lines
}

pub fn itinerary(voyage: Voyage) -> Text { ports_of_call(voyage.passages) else "Never left Kilwa" }

// This is none if the ship called at no port abroad.
pub fn ports_of_call(passages: [Passage]) -> Text? {
  calls = passages.filter(passage => passage.to != :kilwa).map(passage => Text(passage.to.label))
  if calls.is_empty() { none } else { calls.join(" → ") }
}

pub fn whereabouts(house: House, venture: Venture) -> Text {
  if house.last_seen_at_home(venture) == house.month() {
    return "The ship is in the harbor, under sealed orders."
  }

  (port, month) = house.last_heard_of(venture) else return "There has been no word."
  "Last heard of at {port.label}, in {calendar.date(month)}."
}
