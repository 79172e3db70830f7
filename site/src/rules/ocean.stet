// The whole ocean as it truly is. The player never sees this, but only what reaches Kilwa.
import ./fortune { Fortune }
import ./harbor { Harbor }
import ./market { Market }
import ./news { News }
import ./ports { Port, can_sail, lanes }
import ./voyage { Commission, Voyage }
import ./world { World }

// Other merchants have been sailing for this long when the game begins, so news is already about.
const months_before_game = 24

// `harbors` is in the order of `Port.all`, `mail` is the news aboard other merchants' ships, and
// `voyages` has every voyage that the house has ever sent.
pub type Ocean {
  world: World,
  pub readonly month: Int,
  harbors: List<Harbor>,
  mail: List<News> = [],
  pub readonly voyages: List<Voyage> = [],
}
  // Each port has its own market and its own news, and it's the same month in all of them.
  claim are_kept(@harbors, @month)
  // No ship is left behind in a month that's gone, or ends its voyage in one that's still to come.
  // One that has landed at Kilwa has ended it.
  claim every voyage in @voyages { keeps_time(voyage, @month) }

spec fn are_kept(harbors: [Harbor], month: Int) -> Bool {
  harbors.size == Port.all.size and every index, harbor in harbors {
    Int(harbor.news.place) == index
      and harbor.news.month == month
      and harbor.market.port == harbor.news.place
      and harbor.market.town_prices == harbor.news.reports[index].scene.prices
  }
}

spec fn keeps_time(voyage: Voyage, month: Int) -> Bool {
  match voyage.stage {
    :in_port => voyage.situation.month() == month and not voyage.situation.has_returned()
    :at_sea => voyage.situation.month() > month
    :finished => voyage.situation.month() <= month
  }
}

pub fn Ocean.new(fortune: Fortune) -> Ocean {
  claim result.voyages.is_empty() and result.month == 0

  var ocean = Ocean.beginning(:real(fortune), -months_before_game)
  for _ in 0..months_before_game { ocean.pass_month() }
  ocean
}

fn Ocean.beginning(take world: World, month: Int) -> Ocean {
  claim result.month == month and result.voyages.is_empty()

  harbors = Port.all.map(port => Harbor(News.old(port, month, (it, when) => world.scene(it, when))))
  Ocean { world, month, harbors }
}

// A rehearsal is given only what's known in Kilwa.
pub fn Ocean.rehearse(self, commissions: [Commission]) -> List<Voyage> {
  home = @harbors[Int(Port.kilwa)]
  waiting = @voyages.filter(voyage => voyage.stage == :in_port and not voyage.situation.has_sailed)
  rehearse(home.news, home.market, waiting, commissions)[waiting.size..]
}

// How these voyages would go if nothing had changed since the last letters. The ships deal
// together, after any that are still `waiting` to leave Kilwa from an earlier year, so they spoil
// each other's prices as they really would.
pub fn rehearse(
  known: News,
  home_market: Market,
  waiting: [Voyage],
  commissions: [Commission],
) -> List<Voyage> {
  require known.place == :kilwa and known.month.floor_mod(12) == 0
  require home_market.port == :kilwa and home_market.town_prices == known.of(:kilwa).scene.prices
  require waiting.all(voyage => voyage.stage == :in_port and not voyage.situation.has_sailed)
  require waiting.all(voyage => voyage.is_due(known.month) and voyage.began.floor_mod(12) == 0)
  claim terminates
  spec sent = waiting.map(voyage => voyage.commission) + commissions
  claim result.map(voyage => voyage.commission) == sent
  claim every voyage in result { voyage.stage == :finished }

  var ocean = Ocean.beginning(:remembered(known), known.month), home = Harbor(known)
  home.market = home_market
  ocean.harbors[Int(Port.kilwa)] = home
  ocean.voyages = waiting
  for commission in commissions {
    invariant ocean.month == known.month
    invariant every voyage in ocean.voyages {
      voyage.began <= known.month and voyage.began.floor_mod(12) == 0
    }

    ocean.launch(commission)
  }

  while ocean.voyages.any(voyage => voyage.stage != :finished) {
    decreases known.month + 25 - ocean.month
    invariant ocean.commissions() == sent

    ocean.pass_month()
  }

  ocean.voyages
}

pub fn Ocean.news_at(self, port: Port) -> read News {
  claim result.place == port and result.month == @month

  @harbors[Int(port)].news
}

pub fn Ocean.commissions(self) -> List<Commission> { @voyages.map(voyage => voyage.commission) }

pub fn Ocean.launch(edit self, take commission: Commission) {
  claim @commissions() == old @commissions() + [commission]

  @voyages.push(Voyage(commission, @news_at(:kilwa)))
}

pub fn Ocean.pass_month(edit self) {
  // Nothing that happens at sea changes a captain's letter or stake.
  claim @commissions() == old @commissions()
  claim are_continued(old @voyages, @voyages) and @month == old @month + 1

  spend_month(edit @voyages, edit @harbors, @world, @month)
  send_mail(edit @mail, @harbors, @world, @month)
  begin_month(edit @harbors, @world, @month, @mail, @voyages)
  @month += 1

  month = @month
  @mail.retain(news => news.month > month)
  go_ashore(edit @voyages, edit @harbors, @world, @month)
}

// These are the same voyages, and those that had ended are untouched.
pub spec fn are_continued(before: [Voyage], after: [Voyage]) -> Bool {
  after.size == before.size and every at, voyage in after {
    voyage.commission == before[at].commission
      and voyage.began == before[at].began
      and if before[at].stage == :finished { voyage == before[at] }
  }
}

// The ship has nothing more to do in this month.
spec fn is_done_with(voyage: Voyage, month: Int) -> Bool {
  match voyage.stage {
    :in_port => voyage.situation.month() == month + 1
    :at_sea => voyage.situation.month() > month
    :finished => voyage.situation.month() <= month
  }
}

// Ships that are in one market deal in the order that they were sent.
fn spend_month(edit voyages: List<Voyage>, edit harbors: List<Harbor>, world: World, month: Int) {
  proved require are_kept(harbors, month) and every voyage in voyages { keeps_time(voyage, month) }
  claim are_kept(harbors, month) and are_continued(old voyages, voyages)
  claim every voyage in voyages { is_done_with(voyage, month) }

  for edit voyage in voyages {
    invariant are_kept(harbors, month)

    if voyage.is_due(month) { deal_in_port(edit voyage, edit harbors, world) }
  }
}

fn begin_month(
  edit harbors: List<Harbor>,
  world: World,
  last_month: Int,
  mail: [News],
  voyages: [Voyage],
) {
  proved require are_kept(harbors, last_month)
  claim are_kept(harbors, last_month + 1)

  for edit harbor in harbors {
    harbor.begin_month(world.scene(harbor.news.place, last_month + 1), mail, voyages)
  }
}

// A ship that lands at Kilwa is unloaded at once, so that one which makes April can sail again.
fn go_ashore(edit voyages: List<Voyage>, edit harbors: List<Harbor>, world: World, month: Int) {
  proved require are_kept(harbors, month)
  proved require every voyage in voyages { is_done_with(voyage, month - 1) }
  claim are_kept(harbors, month) and are_continued(old voyages, voyages)
  claim every voyage in voyages { keeps_time(voyage, month) }

  for edit voyage in voyages {
    invariant are_kept(harbors, month)

    if not voyage.is_due(month) { continue }
    ashore = harbors[Int(voyage.situation.port())].news
    voyage.go_ashore(world.news_heard(ashore, voyage.situation.news))
    if voyage.situation.has_returned() { deal_in_port(edit voyage, edit harbors, world) }
  }
}

fn deal_in_port(edit voyage: Voyage, edit harbors: List<Harbor>, world: World) {
  proved require voyage.stage == :in_port and are_kept(harbors, voyage.situation.month())

  (port, month) = (voyage.situation.port(), voyage.situation.month())
  voyage.spend_month(edit harbors[Int(port)].market, world.weather(port, month))
}

fn send_mail(edit mail: List<News>, harbors: [Harbor], world: World, month: Int) {
  for (one, other) in lanes {
    for (from, to) in [(one, other), (other, one)] {
      if can_sail(from, to, month) and world.has_sailing(from, to, month) {
        mail.push(harbors[Int(from)].news.carried_to(to))
      }
    }
  }
}
