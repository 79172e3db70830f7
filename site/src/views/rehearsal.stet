// What a letter would do if the old news were still true.
import ../rules/calendar
import ../rules/captains { Captain }
import ../rules/voyage { Voyage }
import ../state
import ../words/phrases
import ../words/warnings { warnings }
import ../words/year_log
import ./stays { Stays }

pub view Rehearsal(captain: Captain) {
  if state.rehearsal_of(captain) is some(voyage) {
    gain = voyage.gain()
    <div class="forecast" role="status">
      <p>
        <small>"Rehearsal, at the last known prices"</small>
        {year_log.itinerary(voyage)}
        if voyage.situation.has_sailed { ", and home in {calendar.date(voyage.situation.month())}" }
      </p>
      <span class="gain" class.loss={gain < 0}>{phrases.signed(gain)}</span>
    </div>
    <Warnings voyage={voyage}/>
    <details class="steps">
      <summary>"This rehearsal, step by step"</summary>
      <Stays commission={voyage.commission} entries={voyage.journal} passages={voyage.passages}/>
    </details>
  } else {
    <p class="hint">"With no stake, {captain.label} stays in port this year."</p>
  }
}

pub view Warnings(voyage: Voyage) {
  for warning in warnings(voyage) { <p class="caution">{warning}</p> }
}
