// The trading house at Kilwa. This is all that the player knows, and all that the page draws.
import ./calendar
import ./captains { Captain }
import ./news { News, Report, Sighting }
import ./ports { Port, months_between }
import ./shares { Settlement }
import ./voyage { Commission, Voyage }

pub const inheritance = 2000
pub const years_of_trade = 10
pub const closing_month = years_of_trade * calendar.months_in_year

// `number` is the voyage's position among all of the house's ventures.
pub data Homecoming { number: Int, voyage: Voyage, settlement: Settlement }

pub fn Homecoming.month(self) -> Int { @voyage.situation.month() }

// A voyage as Kilwa sees it. Until the ship is home, there's only a copy of its commission.
pub data Venture { commission: Commission, began: Int, homecoming: Homecoming? = none }

pub fn Venture.is_away(self) -> Bool { @homecoming is none }

// What a venture has put into the strongbox, less what it took out. While the ship is away, that's
// just the stake gone, which isn't yet a loss.
spec fn effect_on_strongbox(venture: Venture) -> Int {
  repaid = if venture.homecoming is some(home) { home.settlement.paid_to_house() } else { 0 }
  repaid - venture.commission.stake
}

// A report from abroad, with the month in which it reached Kilwa.
pub data Delivery { report: Report, received: Int }

pub type House {
  pub readonly coin: Int = inheritance,
  pub readonly fleet: List<Captain> = [:baraka, :zuhura],
  pub readonly ventures: List<Venture> = [],
  pub readonly news: News,
  pub readonly letter_book: List<Delivery> = [],
  // The house's worth each April.
  pub readonly worths: List<Int> = [inheritance],
}
  claim @news.place == :kilwa
  // The strongbox is never overdrawn, and holds just what the ships and the voyages account for.
  claim @coin >= 0
  claim @coin == inheritance - @fleet.sum(it => it.price) + @ventures.sum(effect_on_strongbox)
  // A captain is never sent a second letter before coming home from the first.
  claim every later in 0..@ventures.size {
    every earlier in 0..later {
      not @ventures[earlier].is_away()
        or @ventures[earlier].commission.captain != @ventures[later].commission.captain
    }
  }
  claim every number, venture in @ventures { is_settled_for_itself(venture, number) }
  // Ships are only sent in April, and none after the tenth.
  claim every venture in @ventures { venture.began.floor_mod(12) == 0 and venture.began < 120 }

// If a venture has been paid for, that was by the voyage which it sent, once that had ended, and on
// that voyage's own terms.
spec fn is_settled_for_itself(venture: Venture, number: Int) -> Bool {
  home = venture.homecoming else return true
  home.number == number
    and home.voyage.commission == venture.commission
    and home.voyage.began == venture.began
    and home.voyage.stage == :finished
    and home.settlement == home.voyage.settlement()
}

pub fn House.new(take news: News) -> House {
  proved require news.place == :kilwa
  claim result.ventures.is_empty() and result.news == news

  letter_book = news.reports.map(report => Delivery { report, received: news.month })
  House { news, letter_book }
}

pub fn House.month(self) -> Int { @news.month }

// Ships are bought and sent only in April, at the start of the kusi, until the books close.
pub fn House.is_sailing_season(self) -> Bool {
  @month() % calendar.months_in_year == 0 and @month() < closing_month
}

pub fn House.is_closed(self) -> Bool {
  @month() >= closing_month and not @ventures.any(venture => venture.is_away())
}

pub fn House.is_away(self, captain: Captain) -> Bool {
  @ventures.any(venture => venture.is_away() and venture.commission.captain == captain)
}

// The voyage that a captain is away on.
pub fn House.venture_of(self, captain: Captain) -> Venture? {
  @ventures.first_where(venture => venture.is_away() and venture.commission.captain == captain)
}

pub fn House.in_harbor(self) -> List<Captain> { @fleet.filter(captain => not @is_away(captain)) }

pub fn House.at_sea(self) -> Int {
  @ventures.sum(venture => if venture.is_away() { venture.commission.stake } else { 0 })
}

// Ships and stakes are counted at what they cost.
pub fn House.worth(self) -> Int { @coin + @at_sea() + @fleet.sum(captain => captain.price) }

pub fn House.can_hire(self, captain: Captain) -> Bool {
  @is_sailing_season() and not @fleet.has(captain) and captain.price <= @coin
}

pub fn House.hire(edit self, captain: Captain) {
  proved require @can_hire(captain)
  claim @ventures == old @ventures and @news == old @news

  @coin -= captain.price
  @fleet.push(captain)
}

// Returns whether the commission was accepted.
pub fn House.send(edit self, commission: Commission) -> Bool {
  spec is_ready = old @fleet.has(commission.captain) and not old @is_away(commission.captain)
  claim result == (is_ready and old @is_sailing_season() and commission.stake <= old @coin)
  claim if result {
    @ventures == old @ventures + [Venture { commission, began: old @month() }]
  } else {
    identical(self, old self)
  }

  claim @news == old @news

  if not @is_sailing_season() or commission.stake > @coin { return false }
  if not @fleet.has(commission.captain) or @is_away(commission.captain) { return false }
  @ventures.push(Venture { commission, began: @month() })
  @coin -= commission.stake
  true
}

// Takes in the journal and the house's part of the purse, if that hasn't been done already.
pub fn House.welcome(edit self, position: Size, voyage: Voyage) {
  require position < @ventures.size and voyage.stage == :finished
  proved require voyage.commission == @ventures[position].commission
    and voyage.began == @ventures[position].began
  claim @commissions() == old @commissions() and @news == old @news

  // The house is paid its stake and its share, and only once.
  spec due = voyage.settlement().stake_repaid + voyage.settlement().house
  claim @coin == old @coin + if (old @ventures)[position].is_away() { due } else { 0 }
  claim not @ventures[position].is_away()

  // It keeps this voyage's journal, and no other page of its books is touched.
  claim @ventures.size == old @ventures.size
  claim every at, venture in old @ventures {
    if at == position and venture.is_away() {
      @ventures[at].homecoming?.voyage == voyage and @ventures[at].began == venture.began
    } else {
      @ventures[at] == venture
    }
  }

  if not @ventures[position].is_away() { return }
  settlement = voyage.settlement()
  @ventures[position].homecoming = Homecoming { number: position, voyage, settlement }
  @coin += settlement.paid_to_house()
}

// The voyages that have ended, in the order that they were sent.
pub fn House.homecomings(self) -> List<Homecoming> { @ventures.filter_map(it => it.homecoming) }

pub fn House.commissions(self) -> List<Commission> { @ventures.map(venture => venture.commission) }

// Begins a new month with what's now known in Kilwa.
pub fn House.read_news(edit self, news: News) {
  require news.place == :kilwa
  claim @ventures == old @ventures and @news == news

  for report in news.reports {
    if report.month > @news.of(report.port).month {
      @letter_book.push(Delivery { report, received: news.month })
    }
  }

  @news = news
  if @month() % calendar.months_in_year == 0 { @worths.push(@worth()) }
}

// A letter may keep a ship waiting at Kilwa for some months before it leaves.
pub fn House.last_seen_at_home(self, venture: Venture) -> Int {
  sighting =
    @news.of(:kilwa).scene.sightings.first_where(it => it.captain == venture.commission.captain)
  max(venture.began, sighting?.month else 0)
}

// Where and when letters last place a ship that's away.
pub fn House.last_heard_of(self, venture: Venture) -> (Port, Int)? {
  // It's a sighting of this captain on this voyage, and old enough for a ship to have brought it.
  claim if result is some((port, month)) {
    @news.of(port).scene.sightings.has(Sighting { captain: venture.commission.captain, month })
      and port != :kilwa
      and month > venture.began
      and month + months_between(port, :kilwa) <= @month()
  }

  var seen = List<(Port, Int)>()
  for report in @news.reports {
    for Sighting { captain, month } in report.scene.sightings {
      is_abroad = report.port != :kilwa and month > venture.began
      if captain == venture.commission.captain and is_abroad { seen.push((report.port, month)) }
    }
  }

  seen.max_by(((_, month)) => month)
}
