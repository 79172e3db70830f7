// Where the ports are on the chart, and the course that a ship steers between any two of them.
import ../rules/ports { Port, lanes, months_between, wind_needed }
import ./geometry { Point, project, rounded }

// A ship that's passing a port keeps out to its offing.
table place(port: Port) -> ((F64, F64), (F64, F64)) {
  :kilwa     => ((39.5, -9.0), (41.3, -7.6))
  :mogadishu => ((45.3, 2.0), (46.8, 1.0))
  :aden      => ((45.0, 12.8), (46.5, 12.2))
  :hormuz    => ((56.5, 27.0), (57.2, 24.9))
  :cambay    => ((72.5, 22.2), (71.9, 19.5))
  :calicut   => ((75.8, 11.2), (74.2, 10.4))
  :malacca   => ((102.3, 2.2), (100.6, 3.0))
}

// The turning points that keep each lane clear of the land, going away from Kilwa.
table waypoints(from: Port, to: Port) -> List<(F64, F64)> {
  :kilwa     | :mogadishu => [(43.4, -3.2)]
  :mogadishu | :aden      => [(50.5, 5.5), (52.6, 10.5), (51.8, 13.2), (49.0, 12.7)]
  :mogadishu | :hormuz    => [(53.0, 5.5), (57.5, 13.0), (61.4, 20.0), (60.9, 23.6)]
  :mogadishu | :cambay    => [(58.0, 7.0), (67.0, 14.0)]
  :mogadishu | :calicut   => [(58.0, 3.0), (68.0, 7.0)]
  :aden      | :hormuz    => [(51.0, 13.9), (56.0, 15.8), (59.6, 19.5), (60.7, 23.4)]
  :hormuz    | :cambay    => [(61.0, 24.1), (65.5, 23.3), (68.6, 20.6)]
  :cambay    | :calicut   => [(71.9, 16.5), (73.0, 13.0)]
  :calicut   | :malacca   => [(75.8, 7.3), (80.5, 4.4), (88.0, 5.5), (95.0, 6.9), (98.8, 5.2)]
  _          | _          => []
}

pub fn position(port: Port) -> Point { project(place(port).0) }

// Open water near a port, with room to draw a few ships.
pub table roadstead(port: Port) -> Point {
  :kilwa     => project((43.0, -9.0))
  :mogadishu => project((48.0, -1.0))
  :aden      => project((54.5, 9.5))
  :hormuz    => project((61.0, 21.0))
  :cambay    => project((66.0, 17.5))
  :calicut   => project((69.0, 8.0))
  :malacca   => project((91.0, 0.5))
}

// The neighbor of `from` that lies on the quickest way to `to`, and needs no other wind.
fn next_port(from: Port, to: Port) -> Port {
  wind = wind_needed(from, to)
  neighbors = Port.all
    .filter(port => lanes.has((from, port)) or lanes.has((port, from)))
    .filter(port => wind_needed(from, port) is none or wind_needed(from, port) == wind)

  neighbors.min_by(port => (months_between(from, port) + months_between(port, to), port != to))
    else panic("no lane leads that way")
}

pub fn course(from: Port, to: Port) -> List<Point> {
  var (marks, at) = ([place(from).0, place(from).1].list(), from)
  while at != to {
    next = next_port(at, to)
    marks += waypoints(at, next) + waypoints(next, at).reversed() + [place(next).1]
    at = next
  }

  marks.push(place(to).0)
  rounded(rounded(marks.map(project)))
}

test "every course runs from its port to its port" (from: Port, to: Port) {
  line = course(from, to)
  expect line.first() == position(from) and line.last() == position(to)
}

test "the way home from Malacca passes Calicut and Mogadishu" {
  expect next_port(:malacca, :kilwa) == :calicut and next_port(:calicut, :kilwa) == :mogadishu
}
