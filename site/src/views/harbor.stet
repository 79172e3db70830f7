// The tab that greets the player, and afterward tells what each year has brought.
import ../passing
import ../rules/calendar
import ../rules/house { Homecoming, Venture }
import ../rules/ranks { Rank }
import ../screen
import ../state
import ../words/phrases
import ../words/year_log
import ./gain { Gain }
import ./new_game { PlayAgain }
import ./portrait { Portrait }
import ./waterfront { Waterfront }

pub view Harbor() {
  live rank = ranks.rank_of(state.house.worth())

  <div class="picture">
    <Waterfront rank={@rank} in_harbor={state.house.in_harbor()} month={state.house.month()}/>
    <p class="standing">
      <b>{@rank.label}</b>
      if not state.is_over and @rank.next() is some(next) {
        <span>"Next: {next.label}, at a worth of {next.worth.with_commas()}"</span>
      }
    </p>
  </div>
  if state.is_over { <Ending rank={@rank}/> }
  if state.house.month() == 0 and not passing.is_under_way { <Welcome/> } else { <YearLog/> }
  if state.is_planning {
    <button class="primary onward" on.click={screen.show(:orders)}>
      "Write this year’s orders"
    </button>
  }
}

view Welcome() {
  <div class="sheet welcome">
    <p>
      "My child, I leave you two ships, {phrases.dinars(house.inheritance)} and a drawer of old letters. Make a great house of them in ten years."
    </p>
    <p>
      "Each April the wind turns north. Give each captain a stake and a letter, and then you can only wait, for no word of yours will catch them. Gold is cheap here and dear in India. Cloth and porcelain are the other way about."
    </p>
    <p>
      "Captains do just what you wrote, and not what you meant. So read their journals when they come home, and write better next time."
    </p>
    <p class="signature">"Your father"</p>
  </div>
}

view Ending(rank: Rank) {
  <div class="sheet ending">
    <h2>"The books are closed"</h2>
    <p class="final">"{rank.label}, worth {phrases.dinars(state.house.worth())}"</p>
    <p class="hint">{rank.epitaph}</p>
    <PlayAgain/>
  </div>
}

view YearLog() {
  live since = passing.began else (state.house.month() - calendar.months_in_year)

  <h2>"The year from {calendar.date(@since)}"</h2>
  <ol class="log" aria-label="The year’s news">
    for position, item in year_log.items(state.house, @since) key position {
      <li>
        <span class="month">{calendar.month_name(item.month)[..3]}</span>
        match item.event {
          :homecoming(home) => <ShipHome home={home}/>
          :word(text) => <p class="word">{text}</p>
        }
      </li>
    }
    for venture in state.house.ventures if venture.is_away() key venture.commission.captain {
      <li><span class="month"></span><ShipAway venture={venture}/></li>
    }
  </ol>
}

view ShipHome(home: Homecoming) {
  live captain = home.voyage.commission.captain

  <div class="sheet ship home">
    <Portrait captain={@captain}/>
    <p><b>"{@captain.label} is home"</b><small>{year_log.itinerary(home.voyage)}</small></p>
    <Gain coins={home.voyage.gain()}/>
    <button
      class="small"
      aria-label="Read {@captain.label}’s journal"
      on.click={screen.show_journal(home.number)}
    >
      "Read the journal"
    </button>
  </div>
}

view ShipAway(venture: Venture) {
  <div class="ship away">
    <Portrait captain={venture.commission.captain}/>
    <p>
      <b>"{venture.commission.captain.label} is away"</b>
      <small>{year_log.whereabouts(state.house, venture)}</small>
    </p>
  </div>
}
