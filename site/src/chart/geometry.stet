// Points and lines on the chart, which is 1000 wide and 600 high.

pub data Point { x: F64, y: F64 }

// Takes degrees east and north.
pub fn project(degrees: (F64, F64)) -> Point {
  (east, north) = degrees
  Point { x: (east - 31.0) * 13.0, y: (31.0 - north) * 13.0 }
}

fn Point.toward(self, other: Point, fraction: F64) -> Point {
  Point { x: @x + (other.x - @x) * fraction, y: @y + (other.y - @y) * fraction }
}

fn Point.distance_to(self, other: Point) -> F64 { (other.x - @x).hypot(other.y - @y) }

pub fn Point.text(self) -> Text { "{@x.to_fixed(1)} {@y.to_fixed(1)}" }

// Cuts off every corner of a line, and leaves its ends where they are.
pub fn rounded(line: [Point]) -> List<Point> {
  var points: List<Point> = [line[0]]
  for end in 1..line.size {
    points.push(line[end - 1].toward(line[end], 0.25))
    points.push(line[end - 1].toward(line[end], 0.75))
  }

  points + [line[line.size - 1]]
}

// The point that's this fraction of the way along a line.
pub fn along(line: [Point], fraction: F64) -> Point {
  lengths = List.filled_by(line.size - 1, start => line[start].distance_to(line[start + 1]))
  var left = lengths.sum() * fraction
  for start, length in lengths {
    if left < length { return line[start].toward(line[start + 1], left / length) }
    left -= length
  }

  line[line.size - 1]
}

// A line as the `d` of an SVG path.
pub fn path(line: [Point]) -> Text { "M " + line.map(point => point.text()).join(" L ") }

test "a point is found by distance along a line, and not by counting its corners" {
  line = [Point { x: 0.0, y: 0.0 }, Point { x: 30.0, y: 0.0 }, Point { x: 30.0, y: 10.0 }]
  expect along(line, 0.5) == Point { x: 20.0, y: 0.0 } and along(line, 1.0) == line[2]
  expect path(line) == "M 0.0 0.0 L 30.0 0.0 L 30.0 10.0"
}
