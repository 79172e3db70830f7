// The captains, and how the house's coin is divided among them.
import ../rules/captains { Captain }
import ../rules/shares { Coins }
import ../screen
import ../state
import ../words/number_fields { NumberField }
import ../words/phrases
import ./portrait { Portrait, color }

pub view Fleet() {
  <div class="fleet" role="group" aria-label="Captains">
    for captain in Captain.all {
      <button
        class="plain"
        class.for-hire={not state.house.fleet.has(captain)}
        aria-label={captain.label}
        aria-pressed={screen.captain == captain}
        on.click={screen.show_captain(captain)}
      >
        <Portrait captain={captain}/>
        <b>{captain.label}</b>
        <small>{status(captain)}</small>
      </button>
    }
  </div>
}

fn status(captain: Captain) -> Text {
  if not state.house.fleet.has(captain) { return "ship for {captain.price.with_commas()}" }
  if state.house.is_away(captain) { return "away" }
  if not state.is_planning { return "home" }
  stake = state.stake_of(captain)
  if stake == 0 { "stays in port" } else { phrases.dinars(stake) }
}

pub view Capital() {
  live kept = state.house.coin - state.stakes.sum(stake => stake.coins)

  <div class="capital">
    <div class="bar" aria-hidden="true">
      for stake in state.stakes key stake.captain {
        <span style.flex-grow={stake.coins} style.background-color={color(stake.captain)}></span>
      }
      <span style.flex-grow={@kept}></span>
    </div>
    <p>"{phrases.dinars(@kept)} kept back"</p>
    <button class="small" on.click={state.divide_by_hold()}>"Stake it all"</button>
  </div>
}

pub view Terms(captain: Captain) {
  <header class="terms">
    <h2>"{captain.label} of the " <i>{captain.ship}</i></h2>
    <p><b>"{captain.talent.label}. "</b>{captain.talent.description}</p>
    <p class="agreement">
      "Holds {captain.hold} lots. Wages are {captain.wages} a month. Of 24 shares of profit, you take {shares.house_qirats(captain.qirats)}, {captain.label} {captain.qirats} and the crew {shares.crew_qirats}."
    </p>
  </header>
}

pub view StakeField(captain: Captain) {
  live stake = state.stake_of(captain)

  fn set(coins: Coins) { state.set_stake(captain, min(coins, state.house.coin)) }

  <div class="stake">
    <label for="stake">{NumberField.stake.word}</label>
    <input
      type="range"
      aria-label="Stake slider"
      min="0"
      max={state.house.coin}
      value={@stake}
      on.input={set(value)}
    />
    <input id="stake" inputmode="numeric" value={@stake} on.change={set(value)}/>
    "dinars"
  </div>
}

pub view Offer(captain: Captain) {
  <div class="sheet offer">
    <p>
      "{captain.label} will join the house if you buy the " <i>{captain.ship}</i>
      ". A ship keeps its value, but coin that’s spent on it can’t be staked."
    </p>
    <button disabled={not state.can_hire(captain)} on.click={state.hire(captain)}>
      "Buy the ship for {phrases.dinars(captain.price)}"
    </button>
    if captain.price > state.house.coin {
      <p class="hint">"You need {phrases.dinars(captain.price - state.house.coin)} more."</p>
    }
  </div>
}
