// The house's copy of a letter that's at sea, which can be read but not changed.
import ../rules/calendar
import ../rules/house { Venture }
import ../state
import ../words/phrases
import ../words/year_log
import ./letter_parts { ClauseList, Postscript, Salutation }
import ./seal { Seal }

pub view SealedLetter(venture: Venture) {
  live commission = venture.commission

  <p class="whereabouts">
    "Sent in {calendar.date(venture.began)} with {phrases.dinars(@commission.stake)}. "
    <b>{year_log.whereabouts(state.house, venture)}</b>
  </p>
  <div class="sheet letter sealed">
    <Salutation captain={@commission.captain}/>
    <ClauseList letter={@commission.letter}/>
    <Postscript/>
    <footer>
      <Seal/>
      <p>"Sealed. Nothing can change it until {@commission.captain.label} is home."</p>
    </footer>
  </div>
}
