// The chart and the markets, as they're known in Kilwa, or as a captain knew them in some port.
import ../chart/chart { Chart }
import ../chart/route { Retracing, Route }
import ../chart/ships { HomeWaters, Rumors }
import ../passing
import ../rules/calendar
import ../screen
import ../state
import ../words/journal
import ./markets { MarketKey, Markets }

pub view Outlook() {
  live open_journal = if screen.tab == :journals { screen.homecoming } else { none }
  live visited = if @open_journal is some(home) and screen.stay is some(position) {
    journal.stays(home.voyage.journal, home.voyage.passages).get(position)?.on_landing().news
  } else {
    none
  }

  live known = @visited else state.house.news

  <section id="outlook" class="ocean" aria-label="The ocean">
    <Chart news={@known}>
      if @open_journal is some(home) {
        passages = home.voyage.passages.size
        <Route voyage={home.voyage}/>
        <Retracing
          key={home.number}
          voyage={home.voyage}
          passages={min(passages, screen.stay else passages)}
        />
      } else {
        <Rumors house={state.house}/>
      }
      if screen.tab == :orders and state.rehearsal_of(screen.captain) is some(rehearsal) {
        <Route voyage={rehearsal}/>
      }
      if passing.traffic is some(traffic) {
        <HomeWaters traffic={traffic} progress={passing.progress}/>
      }
    </Chart>
    <Markets known={@known}/>
    <footer class.visiting={@visited is not none}>
      <p>"As known at {@known.place.label} in {calendar.date(@known.month)}"</p>
      if @visited is none {
        <MarketKey/>
      } else {
        <button class="link" on.click={screen.leave_stay()}>"Back to today"</button>
      }
    </footer>
  </section>
}
