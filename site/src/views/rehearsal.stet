// What a letter would do if the old news were still true.
import ../rules/calendar
import ../rules/captains { Captain }
import ../state
import ../words/year_log
import ./cautions { Cautions }
import ./gain { Gain }
import ./stays { Stays }

pub view Rehearsal(captain: Captain) {
  if state.rehearsal_of(captain) is some(voyage) {
    <div class="forecast" role="status">
      <p>
        <small>"Rehearsal, at the last known prices"</small>
        {year_log.itinerary(voyage)}
        if voyage.situation.has_sailed { ", and home in {calendar.date(voyage.situation.month())}" }
      </p>
      <Gain coins={voyage.gain()}/>
    </div>
    <Cautions voyage={voyage}/>
    <details class="steps">
      <summary>"This rehearsal, step by step"</summary>
      <Stays commission={voyage.commission} entries={voyage.journal} passages={voyage.passages}/>
    </details>
  } else {
    <p class="hint">"With no stake, {captain.label} stays in port this year."</p>
  }
}
