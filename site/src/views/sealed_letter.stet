// The house's copy of a letter that's at sea, which can be read but not changed.
import ../rules/calendar
import ../rules/house { Venture }
import ../state
import ../words/instructions
import ../words/phrases
import ../words/year_log
import ./letter_editor { Postscript, Salutation }

pub view SealedLetter(venture: Venture) {
  live commission = venture.commission

  <p class="whereabouts">
    "Sent in {calendar.date(venture.began)} with {phrases.dinars(@commission.stake)}. "
    <b>{year_log.whereabouts(state.house, venture)}</b>
  </p>
  <div class="sheet letter sealed">
    <Salutation captain={@commission.captain}/>
    <ol class="clauses">
      for position, clause in @commission.letter key position {
        <li>
          <span class="numeral"></span>
          <span class="sentence">{instructions.clause_text(clause)}</span>
        </li>
      }
    </ol>
    <Postscript/>
    <footer>
      <Seal/>
      <p>"Sealed. Nothing can change it until {@commission.captain.label} is home."</p>
    </footer>
  </div>
}

pub view Seal() {
  <svg class="seal" viewBox="-24 -24 48 48" aria-hidden="true">
    <path
      d="M 0 -22 q 9 -2 14 4 t 8 14 q 2 9 -5 17 t -15 9 q -10 1 -17 -6 t -7 -16 q 0 -10 7 -15 t 15 -7"
      fill="#9c2f1c"
    />
    <circle r="15" fill="#ad3a25" stroke="#74200f" stroke-width="1.5"/>
    <path d="M -9 4 h 19 l -4 5 h -11 Z M -8 2 L 5 -11 Q 8 -4 6 2 Z" fill="#f0b9a0"/>
  </svg>
}
