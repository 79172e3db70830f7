// The bar along the top, with the house's figures and the button that lets a year go by.
import icons { Icon }
import widgets/dialog
import ../passing
import ../rules/calendar
import ../rules/captains { Captain }
import ../rules/house
import ../saving
import ../screen
import ../state
import ../words/phrases
import ../words/year_log
import ./cautions { Cautions }
import ./help { Help }
import ./new_game { NewGame }
import ./portrait { Portrait }
import ./seal { Seal }

pub view Masthead() {
  live year = min(state.house.month() / calendar.months_in_year + 1, house.years_of_trade)

  <header class="masthead">
    <h1>"Letters From Kilwa"</h1>
    <dl>
      <div><dt>"Year"</dt><dd>"{@year} of {house.years_of_trade}"</dd></div>
      <div><dt>"Strongbox"</dt><dd>{state.house.coin.with_commas()}</dd></div>
      <div><dt>"At sea"</dt><dd>{state.house.at_sea().with_commas()}</dd></div>
      <div><dt>"Worth"</dt><dd>{state.house.worth().with_commas()}</dd></div>
    </dl>
    <div class="tools"><Help/><NewGame/></div>
    <NextYear key={saving.games_replaced}/>
  </header>
}

fn let_year_pass() {
  state.sail()
  screen.begin_year()
}

view NextYear() {
  var is_asking = false

  if passing.is_under_way {
    <button class="skip" on.click={passing.skip()}>
      <Icon name={icons.fast_forward}/>"Skip to April"
    </button>
  } else if state.is_planning {
    <button class="next" on.click={@is_asking = true}>
      <Icon name={icons.sailboat}/>"Send the fleet"
    </button>
  } else if not state.house.is_closed() {
    <button class="next" on.click={let_year_pass()}>"Wait for the last ships"</button>
  }
  if @is_asking { <Sealing on.close={@is_asking = false}/> }
}

view Sealing(on.close) {
  live kept = state.house.coin - state.commissions.sum(commission => commission.stake)

  fn seal() {
    let_year_pass()
    on.close()
  }

  fn try_first(captain: Captain) {
    on.close()
    screen.show_trials(captain)
  }

  <dialog.Dialog class="sealing" aria-label="Seal the letters" on.close={on.close()}>
    <hgroup>
      <Seal/>
      // A dialog opens scrolled to its first focus, and the warnings come after this.
      <h2 tabindex="-1" autofocus>"Seal the letters?"</h2>
      <p>"You can’t change a word until the captain is home."</p>
    </hgroup>
    <ul>
      for stake in state.stakes key stake.captain {
        <Sending captain={stake.captain} on.trial={try_first(stake.captain)}/>
      }
    </ul>
    if state.commissions.is_empty() { <p>"No ship will sail this year."</p> }
    <p>"That leaves {phrases.dinars(@kept)} in the strongbox."</p>
    <footer>
      <button on.click={on.close()}>"Not yet"</button>
      <button class="primary" on.click={seal()}>"Seal and sail"</button>
    </footer>
  </dialog.Dialog>
}

view Sending(captain: Captain, on.trial) {
  <li>
    <Portrait captain={captain}/>
    <div>
      <b>{captain.label}</b>
      if state.rehearsal_of(captain) is some(voyage) {
        " takes {phrases.dinars(voyage.commission.stake)}."
        <p class="hint">{year_log.itinerary(voyage)}</p>
        <Cautions voyage={voyage}/>
        <button
          class="link"
          aria-label="Try it in past years: {captain.label}’s letter"
          on.click={on.trial()}
        >
          "Try it in past years"
        </button>
      } else {
        " stays in port, with no stake."
      }
    </div>
  </li>
}
