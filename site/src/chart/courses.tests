import test_tabs { css }
import ../helpers/games { first_seed }
import ../helpers/player { copy_letter, open_orders, write }

// The ports that a line on the chart comes near, in the order that it does so.
fn ports_passed(line: [Point]) -> List<Port> {
  var passed = List<Port>()
  for point in line {
    near = Port.all.first_where(port => {
      offing = project(place(port).1)
      (offing.x - point.x).hypot(offing.y - point.y) < 40.0
    })

    if near is some(port) and passed.last() != port { passed.push(port) }
  }

  passed
}

fn points_of(path: Str) -> List<Point> {
  numbers = path.words().list().filter_map(word => word.to_float())
  numbers.chunks(2).map(pair => Point { x: pair[0], y: pair[1] })
}

test "the passage between Aden and Calicut is drawn along the coast, either way" with test_tabs {
  coast: List<Port> = [:aden, :hormuz, :cambay, :calicut]
  (way, gain, home) =
    each((coast, "−54", "January 1406"), (coast.reversed(), "−48", "December 1405"))
  (first, last) = (way[0], way[3])
  tab = open_orders(first_seed)
  copy_letter(tab, "A blank sheet")
  write(tab, 1, [("port", "Kilwa"), ("order", "sail for"), ("place", first.label)])
  write(tab, 2, [("port", first.label), ("order", "sail for"), ("place", last.label)])
  expect tab.has_text(css(".forecast"), "{first.label} → {last.label}, and home in {home}")
  expect tab.texts(css(".forecast .gain")) == [gain]

  drawn = [first, last, :kilwa].map(port => {
    path = tab.attribute(css(".route [data-to={port.name}]"), "d") else panic("it isn't drawn")
    ports_passed(points_of(path))
  })

  expect drawn == [[:kilwa, :mogadishu, first], way, [last, :mogadishu, :kilwa]]
}

test "a ship could sail each leg of any passage as it's drawn, and would land in the same month" {
  var foul = List<(Port, Port)>()
  for from in Port.all {
    for to in Port.all {
      passed = ports_passed(course(from, to))
      for left in 0..12 {
        if not ports.can_sail(from, to, left) { continue }
        var month = left, is_fair = passed.first() == from and passed.last() == to
        for end in 1..passed.size {
          is_fair = is_fair and ports.can_sail(passed[end - 1], passed[end], month)
          month += months_between(passed[end - 1], passed[end])
        }

        is_on_time = month == left + months_between(from, to)
        if not (is_fair and is_on_time) and not foul.has((from, to)) { foul.push((from, to)) }
      }
    }
  }

  expect foul == []
}
