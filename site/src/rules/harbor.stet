// A port as it is this month: its market, and the news that has reached it.
import ./captains { Captain }
import ./market { Market }
import ./news { News, Report, Scene, Sighting, are_past }
import ./ports { Port }
import ./voyage { Voyage }

pub type Harbor { pub market: Market, pub readonly news: News, sightings: List<Sighting> = [] }
  claim are_past(@sightings, @news.month)

pub fn Harbor.new(take news: News) -> Harbor {
  Harbor { market: Market(news.place, news.of(news.place).scene.prices), news }
}

// Moves on to the next month, in which the port looks like `scene`. The ships that land in that
// month bring their news, and the house's own are noted down for the next letter to mention.
pub fn Harbor.begin_month(edit self, take scene: Scene, mail: [News], voyages: [Voyage]) {
  claim @news.place == old @news.place and @news.month == old @news.month + 1
  claim @market.port == old @market.port and @market.town_prices == scene.prices
  claim @news.of(@news.place) == Report {
    port: @news.place,
    month: @news.month,
    scene: Scene { ..scene, sightings: @sightings },
  }

  // A ship is only noted down in a month when it's in this port, and then it always is.
  claim every sighting in @sightings {
    (old @sightings).has(sighting)
      or sighting.month == @news.month and any voyage in voyages {
        voyage.commission.captain == sighting.captain and is_in(voyage, @news.place, @news.month)
      }
  }

  claim every voyage in voyages {
    if is_in(voyage, @news.place, @news.month) {
      @sightings.has(Sighting { captain: voyage.commission.captain, month: @news.month })
    }
  }

  @news.pass_month()
  @market.pass_month(scene.prices)
  for news in mail {
    if @is_landing(news) { @news.hear(news) }
  }

  for voyage in voyages {
    if @is_landing(voyage.situation.news) {
      @news.hear(voyage.situation.news)
      @sight(voyage.commission.captain)
    }
  }

  @news.witness(Scene { ..scene, sightings: @sightings })
}

// A ship at sea has the port and the month of its landfall, so it isn't in port before then.
spec fn is_in(voyage: Voyage, port: Port, month: Int) -> Bool {
  voyage.situation.port() == port and voyage.situation.month() == month
}

fn Harbor.is_landing(self, news: News) -> Bool {
  news.place == @news.place and news.month == @news.month
}

fn Harbor.sight(edit self, captain: Captain) {
  @sightings.retain(sighting => sighting.captain != captain)
  @sightings.push(Sighting { captain, month: @news.month })
}
