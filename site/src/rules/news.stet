// What's known in one place about all the ports. News travels no faster than ships.
import ./captains { Captain }
import ./goods { Happening, PerGood }
import ./ports { Port, can_sail, months_between }

// One of the house's ships was in a port in this month.
pub data Sighting { captain: Captain, month: Int }

// What can be seen from a port's waterfront. These prices leave out the house's own dealings.
pub data Scene { prices: PerGood, happening: Happening? = none, sightings: List<Sighting> = [] }

pub data Report { port: Port, month: Int, scene: Scene }

// The latest report of each port that's known at `place` in `month`. A port keeps one of these, and
// so does every ship. For a ship at sea, it has the place and the month of the landfall ahead.
pub type News {
  pub readonly place: Port,
  pub readonly month: Int,
  pub readonly reports: List<Report>,
}
  claim @reports.size == Port.all.size
  claim every index, report in @reports { Int(report.port) == index }
  // Every report is at least as old as the fastest passage from the port that it tells of.
  claim every report in @reports { report.month + months_between(report.port, @place) <= @month }
  // So is every sighting of a ship, since no report tells of one that's still to come.
  claim every report in @reports { are_past(report.scene.sightings, report.month) }

pub spec fn are_past(sightings: [Sighting], month: Int) -> Bool {
  every sighting in sightings { sighting.month <= month }
}

// Starts a place off with reports that are a whole season old, which is long enough to have come
// from anywhere. They tell of none of the house's ships.
pub fn News.old(place: Port, month: Int, scene_at: fn(Port, Int) -> Scene) -> News {
  claim result.place == place and result.month == month

  written = month - 6
  var reports = List<Report>()
  for port in Port.all {
    scene = Scene { ..scene_at(port, written), sightings: [] }
    reports.push(Report { port, month: written, scene })
  }

  News { place, month, reports }
}

pub fn News.of(self, port: Port) -> read Report {
  claim result.port == port
  claim @month - result.month >= months_between(port, @place)

  @reports[Int(port)]
}

pub fn News.pass_month(edit self) { @month += 1 }

// Records what can be seen here and now, which is the only way that a new report is made.
pub fn News.witness(edit self, take scene: Scene) {
  proved require are_past(scene.sightings, @month)

  @reports[Int(@place)] = Report { port: @place, month: @month, scene }
}

// The news that a ship leaving now will land with.
pub fn News.carried_to(self, port: Port) -> News {
  require can_sail(@place, port, @month)
  claim result.place == port and result.month == @month + months_between(@place, port)
  claim result.reports == @reports

  News { place: port, month: @month + months_between(@place, port), reports: @reports }
}

// Takes whatever is fresher from someone who is in the same port.
pub fn News.hear(edit self, other: News) {
  require other.place == @place and other.month <= @month
  claim @place == old @place and @month == old @month
  claim every index, report in @reports {
    report.month == max((old @reports)[index].month, other.reports[index].month)
  }

  // A report is passed on whole, so nothing newer can ride on an old date.
  claim every index, report in @reports {
    report == (old @reports)[index] or report == other.reports[index]
  }

  for index, report in other.reports {
    if report.month > @reports[index].month { @reports[index] = report }
  }
}
