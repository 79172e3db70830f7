// The tab on which the journals of finished voyages are read.
import ../rules/calendar
import ../rules/house { Homecoming }
import ../rules/voyage { Voyage }
import ../screen
import ../state
import ../words/phrases
import ./letter_parts { ClauseList, Verdict }
import ./portrait { Portrait }
import ./reckoning { Reckoning }
import ./stays { Stays }

pub view Journals() {
  if screen.homecoming is some(home) {
    <Journal home={home}/>
  } else {
    <p class="hint">
      "No ship has come home yet. Each will bring a journal of every choice that its captain made."
    </p>
  }
}

view Journal(home: Homecoming) {
  captain = home.voyage.commission.captain

  <header class="chooser">
    <Portrait captain={captain}/>
    <select aria-label="Journal" value={home.number} on.change={screen.show_journal(value)}>
      for other in state.house.homecomings().reversed() key other.number {
        <option value={other.number}>{title(other)}</option>
      }
    </select>
    if state.is_planning and not state.house.is_away(captain) {
      <button on.click={screen.show_captain(captain)}>"Write to {captain.label}"</button>
    }
  </header>
  <Reckoning voyage={home.voyage}/>
  <h3>"What came of your letter"</h3>
  <Verdicts voyage={home.voyage}/>
  <h3>"{captain.label}’s journal " <small>"Open a line to see why."</small></h3>
  <Stays
    key={home.number}
    commission={home.voyage.commission}
    entries={home.voyage.journal}
    passages={home.voyage.passages}
    can_visit
  />
}

fn title(home: Homecoming) -> Text {
  "{home.voyage.commission.captain.label}, {calendar.year_of(home.voyage.began)}: {phrases.signed(home.voyage.gain())}"
}

view Verdicts(voyage: Voyage) {
  <ClauseList class="sheet verdicts" letter={voyage.commission.letter}>
    view margin(position) { <Verdict voyage={voyage} position={position}/> }
    if voyage.commission.letter.is_empty() { <li class="hint">"The sheet was blank."</li> }
  </ClauseList>
}
