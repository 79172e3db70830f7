// What Kilwa saw and heard in a year.
import ../rules/calendar
import ../rules/house { Delivery, Homecoming, House, Venture }
import ../rules/voyage { Voyage }
import ./correspondence

pub type Event = homecoming(Homecoming) | word(Text)

pub data Item { month: Int, event: Event }

// The ships and the news that came after the month `since`, in order.
pub fn items(house: House, since: Int) -> List<Item> {
  ships = house.homecomings()
    .filter(home => home.voyage.began >= since or home.month() > since)
    .map(home => Item { month: home.month(), event: :homecoming(home) })

  var words = List<Item>()
  for position, delivery in house.letter_book {
    if delivery.received > since
        and change_in(delivery, house.letter_book[..position]) is some(text) {
      words.push(Item { month: delivery.received, event: :word(text) })
    }
  }

  (ships + words).sorted_by(item => item.month)
}

// A letter is only worth a line if it tells of a happening that has begun or ended.
fn change_in(delivery: Delivery, earlier: [Delivery]) -> Text? {
  report = delivery.report
  before = (try earlier.last_where(it => it.report.port == report.port)).report.scene.happening
  if before == report.scene.happening { return none }

  source = if report.port == :kilwa { "In town" } else { "From {report.port.label}" }
  if report.scene.happening is some(begun) { return "{source}: {correspondence.gossip(begun)}" }
  "{source}: {correspondence.all_clear(try before)}"
}

pub fn itinerary(voyage: Voyage) -> Text {
  calls =
    voyage.passages.filter(passage => passage.to != :kilwa).map(passage => Text(passage.to.label))
  if calls.is_empty() { "Never left Kilwa" } else { calls.join(" → ") }
}

pub fn whereabouts(house: House, venture: Venture) -> Text {
  if house.last_seen_at_home(venture) == house.month() {
    return "The ship is in the harbor, under sealed orders."
  }

  (port, month) = house.last_heard_of(venture) else return "There has been no word."
  "Last heard of at {port.label}, in {calendar.date(month)}."
}
