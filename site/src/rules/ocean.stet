// The whole ocean as it truly is. The player never sees this, but only what reaches Kilwa.
import ./fortune { Fortune }
import ./harbor { Harbor }
import ./news { News }
import ./ports { Port, can_sail, lanes }
import ./voyage { Commission, Voyage }
import ./world { World }

// Other merchants have been sailing for this long when the game begins, so news is already about.
const months_before_game = 24

// `harbors` is in the order of `Port.all`, `mail` is the news aboard other merchants' ships, and
// `voyages` has every voyage that the house has ever sent.
pub type Ocean {
  world: World,
  pub readonly month: Int,
  harbors: List<Harbor>,
  mail: List<News> = [],
  pub readonly voyages: List<Voyage> = [],
}

pub fn Ocean.new(fortune: Fortune) -> Ocean {
  var ocean = Ocean.beginning(:real(fortune), -months_before_game)
  for _ in 0..months_before_game { ocean.pass_month() }
  ocean
}

fn Ocean.beginning(take world: World, month: Int) -> Ocean {
  harbors = Port.all.map(port => Harbor(News.old(port, month, (it, when) => world.scene(it, when))))
  Ocean { world, month, harbors }
}

// How these voyages would go if nothing had changed since the last letters, which are all that this
// is given. The ships sail together, so they spoil each other's prices as they really would.
pub fn rehearse(known: News, commissions: [Commission]) -> List<Voyage> {
  require known.place == :kilwa

  var ocean = Ocean.beginning(:remembered(known), known.month)
  ocean.harbors[Int(Port.kilwa)] = Harbor(known)
  for commission in commissions { ocean.launch(commission) }
  while ocean.voyages.any(voyage => voyage.stage != :finished) { ocean.pass_month() }
  ocean.voyages
}

pub fn Ocean.news_at(self, port: Port) -> read News { @harbors[Int(port)].news }

pub fn Ocean.commissions(self) -> List<Commission> { @voyages.map(voyage => voyage.commission) }

pub fn Ocean.launch(edit self, take commission: Commission) {
  claim @commissions() == old @commissions() + [commission]

  @voyages.push(Voyage(commission, @news_at(:kilwa)))
}

pub fn Ocean.pass_month(edit self) {
  // Nothing that happens at sea changes a captain's letter or stake.
  claim @commissions() == old @commissions()

  for edit voyage in @voyages {
    if voyage.is_due(@month) { spend_month(edit voyage, edit @harbors, @world) }
  }

  @send_mail()
  @month += 1
  for edit harbor in @harbors {
    harbor.begin_month(@world.scene(harbor.news.place, @month), @mail, @voyages)
  }

  month = @month
  @mail.retain(news => news.month > month)
  for edit voyage in @voyages {
    if voyage.is_due(@month) { go_ashore(edit voyage, edit @harbors, @world) }
  }
}

fn spend_month(edit voyage: Voyage, edit harbors: List<Harbor>, world: World) {
  proved require voyage.stage != :finished

  (port, month) = (voyage.situation.port(), voyage.situation.month())
  voyage.spend_month(edit harbors[Int(port)].market, world.weather(port, month))
}

// A ship that lands at Kilwa is unloaded at once, so that one which makes April can sail again.
fn go_ashore(edit voyage: Voyage, edit harbors: List<Harbor>, world: World) {
  proved require voyage.stage != :finished

  voyage.go_ashore(harbors[Int(voyage.situation.port())].news)
  if voyage.situation.has_returned() { spend_month(edit voyage, edit harbors, world) }
}

fn Ocean.send_mail(edit self) {
  for (one, other) in lanes {
    for (from, to) in [(one, other), (other, one)] {
      if can_sail(from, to, @month) and @world.has_sailing(from, to, @month) {
        @mail.push(@news_at(from).carried_to(to))
      }
    }
  }
}
