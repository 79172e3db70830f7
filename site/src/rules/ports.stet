// The ports, how far apart they are, and when the monsoon lets a ship cross between them.
import ./calendar { Wind }

// A port's reach says how far downwind of Kilwa it lies on the kusi. Ports with the same reach
// share a coast, which a ship can creep along in either season.
pub table Port | label: Str  | reach: Int {
  kilwa        | "Kilwa"     | 0
  mogadishu    | "Mogadishu" | 1
  aden         | "Aden"      | 2
  hormuz       | "Hormuz"    | 2
  cambay       | "Cambay"    | 2
  calicut      | "Calicut"   | 2
  malacca      | "Malacca"   | 3
}

// The pairs of neighboring ports. Other merchants' ships ply these, and carry the news.
pub const lanes: List<(Port, Port)> = [
  (:kilwa, :mogadishu), (:mogadishu, :aden), (:mogadishu, :hormuz), (:mogadishu, :cambay),
  (:mogadishu, :calicut), (:aden, :hormuz), (:hormuz, :cambay), (:cambay, :calicut),
  (:calicut, :malacca),
]

// The fastest that any ship makes a passage.
pub fn months_between(from: Port, to: Port) -> Int {
  claim 0 <= result <= calendar.months_in_season
  claim (result == 0) == (from == to)

  // The columns are in the same order as the rows.
  row = match from {
    :kilwa => [0, 1, 2, 3, 3, 3, 5]
    :mogadishu => [1, 0, 1, 2, 2, 2, 4]
    :aden => [2, 1, 0, 1, 2, 3, 5]
    :hormuz => [3, 2, 1, 0, 1, 2, 4]
    :cambay => [3, 2, 2, 1, 0, 1, 3]
    :calicut => [3, 2, 3, 2, 1, 0, 2]
    :malacca => [5, 4, 5, 4, 3, 2, 0]
  }

  row[Int(to)]
}

// No detour is quicker than the direct passage, so news can't gain time by changing ships.
pub proof fn no_shortcut(from: Port, by_way_of: Port, to: Port) {
  claim months_between(from, to) <= months_between(from, by_way_of) + months_between(by_way_of, to)
}

// This is none for a passage along the coast.
pub fn wind_needed(from: Port, to: Port) -> Wind? {
  if to.reach > from.reach { return :kusi }
  if to.reach < from.reach { return :kaskazi }
  none
}

// A ship only starts across the ocean if the wind will hold for the whole passage.
pub fn can_sail(from: Port, to: Port, month: Int) -> Bool {
  // No ship meets a foul wind, on any month of its passage.
  spec leaves = month.floor_mod(12)
  spec lands = leaves + months_between(from, to)
  claim if result and to.reach > from.reach { lands <= 6 }
  claim if result and to.reach < from.reach { leaves >= 6 and lands <= 12 }

  // And no passage is refused that the wind allows.
  claim if to.reach > from.reach and lands <= 6 { result }
  claim if to.reach < from.reach and leaves >= 6 and lands <= 12 { result }
  claim if to.reach == from.reach { result == (from != to) }

  // Nobody is stranded for good, since October's wind leads home from everywhere.
  claim if from != :kilwa and to == :kilwa and leaves == 6 { result }

  if from == to { return false }
  wind = wind_needed(from, to) else return true
  calendar.wind_in(month) == wind
    and months_between(from, to) <= calendar.months_of_wind_left(month)
}
