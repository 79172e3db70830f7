// A journal, port by port. Each line opens to show which clauses were passed over, and why.
import ../rules/calendar
import ../rules/clauses { Clause }
import ../rules/voyage { Commission, Entry, Passage }
import ../screen
import ../words/instructions
import ../words/journal { Stay }
import ../words/phrases
import ./good_icon { GoodIcon }
import ./portrait

// The journal may be a whole voyage's, or as much as an unfinished trial can tell. With
// `can_visit`, each port has a button that shows the chart as the captain knew it there.
pub view Stays(
  commission: Commission,
  entries: List<Entry>,
  passages: List<Passage>,
  can_visit: Bool = false,
) {
  <ol class="stays" style.border-color={portrait.color(commission.captain)}>
    for position, stay in journal.stays(entries, passages) key position {
      <li class.visited={can_visit and screen.stay == position}>
        <Mishaps stay={stay}/>
        <header>
          <h4>{stay.on_landing().port().label}</h4>
          <small>{calendar.date(stay.on_landing().month())}</small>
          if can_visit {
            <button
              class="link"
              aria-pressed={screen.stay == position}
              on.click={screen.visit(position)}
            >
              "What I knew here"
            </button>
          }
        </header>
        for line, entry in stay.entries key line {
          <Line commission={commission} entry={entry}/>
        }
      </li>
    }
  </ol>
}

view Mishaps(stay: Stay) {
  passage = stay.passage else return

  for mishap in journal.mishaps(passage) { <p class="mishap">{mishap}</p> }
}

view Line(commission: Commission, entry: Entry) {
  <details>
    <summary>
      <span class="month">{calendar.month_name(entry.situation.month())[..3]}</span>
      <span class="deed">
        if entry.choice.step is :buy(good) | :sell(good) { <GoodIcon good={good}/> }
        {journal.deed(commission, entry)}
      </span>
      if entry.coins() != 0 { <span class="coins">{phrases.signed(entry.coins())}</span> }
      <span class="source">
        if entry.choice.clause is some(position) { "clause {position + 1}" } else { "custom" }
      </span>
    </summary>
    <Reasons letter={commission.letter} entry={entry}/>
  </details>
}

view Reasons(letter: List<Clause>, entry: Entry) {
  <div class="reasons">
    <p>{journal.circumstances(entry.situation)}</p>
    if entry.situation.has_returned() {
      <p>"We were home, where the letter has no more force."</p>
      return
    }
    <ul>
      for (position, excuse) in journal.passed_over(letter, entry) key position {
        <li>
          <b>"{position + 1} "</b><s>{instructions.clause_text(letter[position])}</s>" {excuse}"
        </li>
      }
      if entry.choice.clause is some(position) {
        <li class="followed">
          <b>"{position + 1} "</b>{instructions.clause_text(letter[position])}
        </li>
      } else {
        <li class="followed">"No clause applied, so I went by custom."</li>
      }
    </ul>
  </div>
}
