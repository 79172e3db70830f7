// Ships and mail on the chart. Only what Kilwa knows of is drawn, so a ship fades away as it
// leaves.
import ../rules/captains { Captain }
import ../rules/house { House }
import ../views/portrait { color }
import ./courses
import ./geometry { Point, along }

// A dhow, with its waterline at the origin and its bow to the right.
pub view Dhow(captain: Captain) {
  <path class="mast" d="M 1 -4 L 4 -30"/>
  <path class="sail" fill={color(captain)} d="M 21 -9 L -9 -41 Q -9 -22 -17 -9 Q 2 -14 21 -9 Z"/>
  <path class="hull" d="M -20 -7 h 7 l 1 2 H 14 L 25 -9 Q 19 1 12 3 H -15 Z"/>
}

pub view Ship(captain: Captain, at: Point, is_homeward: Bool, opacity: F64) {
  <g
    class="vessel"
    data-captain={captain}
    opacity={opacity}
    transform="translate({at.text()}) scale({if is_homeward { -1 } else { 1 }} 1)"
  >
    <Dhow captain={captain}/>
  </g>
}

// Ships in company keep abreast, so that none hides another.
fn abreast(at: Point, captain: Captain, spacing: F64 = 1.0) -> Point {
  place = F64(Int(captain) + 1) * spacing
  Point { x: at.x + place * 24.0, y: at.y + place * 7.0 }
}

// A ghost of each absent ship, off the port where it was last heard of.
pub view Rumors(house: House) {
  for venture in house.ventures if venture.is_away() key venture.commission.captain {
    captain = venture.commission.captain
    (port, _) = house.last_heard_of(venture) else continue
    at = abreast(courses.roadstead(port), captain, spacing: 0.4)
    <g class="rumor" data-port={port}>
      <Ship captain={captain} at={at} is_homeward={false} opacity={0.75}/>
      <text x={at.x + 20.0} y={at.y - 22.0}>"?"</text>
    </g>
  }
}

// The comings and goings off Kilwa in one month, which is `progress` of the way through.
pub data Traffic { leaving: List<Captain>, arriving: List<Captain>, has_mail: Bool }

pub fn Traffic.between(now: House, next: House) -> Traffic {
  Traffic {
    leaving: next.ventures
      .filter(venture => venture.is_away() and next.last_seen_at_home(venture) == now.month())
      .map(venture => venture.commission.captain),
    arriving: next.homecomings()
      .filter(home => home.month() == next.month() and home.voyage.situation.has_sailed)
      .map(home => home.voyage.commission.captain),
    has_mail: next.letter_book[now.letter_book.size..].any(it => it.report.port != :kilwa),
  }
}

pub fn Traffic.has_ships(self) -> Bool { not (@leaving.is_empty() and @arriving.is_empty()) }

const home_waters = courses.course(:kilwa, :mogadishu)

pub view HomeWaters(traffic: Traffic, progress: F64) {
  if traffic.has_mail {
    <g
      class="mail"
      opacity={min(1.0, progress * 3.0)}
      transform="translate({along(home_waters, 1.0 - progress).text()})"
    >
      <path d="M -11 -8 h 22 v 16 h -22 Z m 0 0 l 11 9 l 11 -9"/>
    </g>
  }
  for captain in traffic.leaving {
    at = abreast(along(home_waters, progress), captain)
    <Ship captain={captain} at={at} is_homeward={false} opacity={min(1.0, 2.5 - progress * 2.5)}/>
  }
  for captain in traffic.arriving {
    at = abreast(along(home_waters, 1.0 - progress), captain)
    <Ship captain={captain} at={at} is_homeward={true} opacity={min(1.0, progress * 2.5)}/>
  }
}
