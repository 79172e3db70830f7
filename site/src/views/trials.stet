// How the letter on the desk would have done in each year that has gone by.
import fields
import icons { Icon }
import extra/data_table
import ../rules/calendar
import ../rules/captains { Captain }
import ../rules/clauses { Clause }
import ../rules/trials { Trial }
import ../rules/voyage { Commission }
import ../screen
import ../state
import ../words/phrases
import ../words/year_log
import ./gain { Gain }
import ./letter_parts { ClauseList, MarginNote }
import ./reckoning { Reckoning }
import ./stays { Stays }

pub view Trials(commission: Commission) {
  <section id="trials" class="trials" aria-label="Trials in past years">
    <button
      id="trials-toggle"
      class="small"
      aria-expanded={screen.are_trials_open}
      on.click={screen.toggle_trials()}
    >
      <Chevron is_open={screen.are_trials_open}/>
      "Try it in past years"
    </button>
    if screen.are_trials_open { <Results commission={commission}/> }
  </section>
}

// Nothing is worked out until this is drawn, and a change of letter doesn't replay the past.
view Results(commission: Commission) {
  live past = state.past()
  live tried = @past.trials(commission)

  if @tried.is_empty() {
    <p class="hint">"There are no past years yet."</p>
  } else {
    <p class="hint">
      "If {commission.captain.label} had been sent with this letter and {phrases.dinars(commission.stake)}:"
    </p>
    <Years tried={@tried} commission={commission}/>
    <Summary tried={@tried} letter={commission.letter}/>
  }
}

view Summary(tried: List<Trial>, letter: List<Clause>) {
  if trials.tally(tried, letter.size) is some(tally) {
    <div class="sheet tally">
      <dl>
        <div><dt>"Trials finished"</dt><dd>"{tally.finished}"</dd></div>
        <div><dt>"Average gain"</dt><dd><Gain coins={tally.average}/></dd></div>
        <div><dt>"Worst gain"</dt><dd><Gain coins={tally.worst}/></dd></div>
      </dl>
      <ClauseList letter={letter}>
        view margin(position) {
          count = tally.followed[position]
          <MarginNote text="followed in {count} of {tally.finished}" was_followed={count > 0}/>
        }
      </ClauseList>
    </div>
  } else {
    <p class="hint">"No trial finished."</p>
  }
}

data Row { april: Int }
Row is fields.Fields

fn column(field: Str, label: Str, numeric: Bool = false) -> data_table.Column {
  data_table.column(field, label, sortable: false, numeric: numeric, has_data: false)
}

view Years(tried: List<Trial>, commission: Commission) {
  live columns = [
    column("year", "Year"),
    column("ports", "Ports"),
    column("gain", "Trial gain", numeric: true),
    column("real_stake", "Real stake", numeric: true),
    column("real_gain", "Real gain", numeric: true),
  ]
  live table =
    data_table.table(tried.map(it => Row { april: it.april }), row => "{row.april}", @columns)

  <data_table.Table table={@table} label="Trials" cards={false} class="account">
    view row(index, row) {
      trial = tried.get(index) else return
      <Year table={@table} index={index} row={row} trial={trial} commission={commission}/>
    }
  </data_table.Table>
}

// A year's row, with its journal under it if that has been opened.
view Year(
  table: data_table.table<Row>,
  index: Size,
  row: data_table.Row<Row>,
  trial: Trial,
  commission: Commission,
) {
  var is_open = false
  live year = calendar.year_of(trial.april)

  <data_table.TableRow table={table} index={index} row={row} class="year">
    view cell(_, field) {
      match field {
        "year" if trial.outcome == :away => <span class="no-trial">"{@year}"</span>
        "year" => <button
          class="link row-link"
          aria-label="Trial of {@year}"
          aria-expanded={@is_open}
          on.click={@is_open = not @is_open}
        >
          <Chevron is_open={@is_open}/>"{@year}"
        </button>
        "ports" => <Route trial={trial} captain={commission.captain}/>
        "gain" => match trial.outcome {
          :away => "—"
          :unfinished(..) => <i>"Unfinished"</i>
          :finished(voyage) => <Gain coins={voyage.gain()}/>
        }
        "real_stake" => "{trial.real?.voyage.commission.stake.with_commas() else "—"}"
        else => if trial.real is some(home) { <Gain coins={home.voyage.gain()}/> } else { "—" }
      }
    }
  </data_table.TableRow>
  if @is_open and trial.outcome != :away {
    <tr>
      <td colspan={table.visible_columns.size} class="opened">
        <Journal trial={trial} commission={commission}/>
      </td>
    </tr>
  }
}

view Journal(trial: Trial, commission: Commission) {
  <div class="journal">
    <p class="caveat">
      <b>"This voyage never happened. "</b>
      "It’s how this letter would have gone from {calendar.date(trial.april)}."
    </p>
    if trial.outcome is :finished(voyage) {
      <Reckoning voyage={voyage}/>
      <Stays commission={commission} entries={voyage.journal} passages={voyage.passages}/>
    } else if trial.outcome is :unfinished(entries, passages) {
      <Stays commission={commission} entries={entries} passages={passages}/>
      <p class="hint">
        "Your news doesn’t reach far enough to tell the rest. More may come in a later year."
      </p>
    }
  </div>
}

view Chevron(is_open: Bool) {
  <Icon name={if is_open { icons.chevron_down } else { icons.chevron_right }}/>
}

view Route(trial: Trial, captain: Captain) {
  <div class="route-taken">
    match trial.outcome {
      :away => <i>"{captain.label} was away."</i>
      :unfinished(_, passages) => {
        if year_log.ports_of_call(passages) is some(ports) { <p>{ports}</p> }
        <i>"Your news doesn’t reach far enough."</i>
      }
      :finished(voyage) => "{year_log.itinerary(voyage)}"
    }
  </div>
}
