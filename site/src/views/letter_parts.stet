// The parts of a letter of instruction, wherever on the page one is shown.
import ../rules/captains { Captain }
import ../rules/clauses { Clause }
import ../rules/voyage { Voyage }
import ../words/instructions
import ../words/verdicts

pub view Salutation(captain: Captain) {
  <p class="formula">
    "To {captain.label}, greetings. Follow the first clause that applies, and then read again from the top."
  </p>
}

pub view Postscript() {
  <p class="formula">"If none applies, come home when the wind serves, and sell what you carry."</p>
}

// The numbered clauses, for reading only. `margin` draws what goes beside the clause at each
// position, and any children come after the last.
pub view ClauseList(letter: List<Clause>, margin: view(Size), children: view(), ...ol) {
  <ol class="clauses" ...>
    for position, clause in letter key position {
      <li>
        <span class="numeral"></span>
        <span class="sentence">{instructions.clause_text(clause)}</span>
        margin(position)
      </li>
    }
    children()
  </ol>
}

pub view MarginNote(text: Str, was_followed: Bool) {
  <span class="verdict" class.unused={not was_followed}>{text}</span>
}

// The note on what came of one clause in this voyage.
pub view Verdict(voyage: Voyage, position: Size) {
  if position >= voyage.commission.letter.size { return }

  verdict = verdicts.verdict(voyage, position)

  <MarginNote text={verdict.text} was_followed={verdict.was_followed}/>
}
