// A letter of instruction that's still being written.
import icons { Icon }
import extra/sortable { Sortable }
import widgets/menus
import ../draft_history
import ../rules/captains { Captain }
import ../rules/clauses { Clause }
import ../rules/desk { Line, lines_of }
import ../rules/models { Model }
import ../rules/suggestions
import ../state
import ./clause_fields { ClauseFields }
import ./letter_parts { Postscript, Salutation, Verdict }

pub view LetterEditor(captain: Captain) {
  live lines = state.drafts.lines(captain)
  live rehearsal = state.rehearsal_of(captain)

  fn change(make_change: fn(edit List<Line>)) {
    var changed = copy @lines
    make_change(edit changed)
    state.set_lines(captain, changed)
  }

  fn add_clause() {
    clause = suggestions.next_clause(state.drafts.letter(captain), state.house.news)
    change(it => it.push(Line { id: (it.map(line => line.id).max() else 0) + 1, clause }))
  }

  fn rewrite(id: Int, clause: Clause) {
    change(
      it => for edit line in it {
        if line.id == id { line.clause = clause }
      }
    )
  }

  fn position_of(id: Int) -> Size { @lines.find_where(line => line.id == id) else 0 }

  fn name_of(id: Int) -> Text { "Clause {position_of(id) + 1}" }

  <div class="sheet letter" tabindex="-1">
    <Salutation captain={captain}/>
    <Sortable
      class="clauses"
      items={@lines}
      id={line => line.id}
      name={line => name_of(line.id)}
      label="Clauses"
      by_handle_only
      on.move={change(it => value.apply(edit it, line => line.id))}
    >
      view row(line) {
        <span class="numeral"></span>
        <ClauseFields
          name={name_of(line.id)}
          clause={line.clause}
          known={state.house.news}
          on.change={rewrite(line.id, value)}
        />
        if @rehearsal is some(voyage) {
          <Verdict voyage={voyage} position={position_of(line.id)}/>
        }
        <button
          class="ghost icon small strike"
          aria-label="Strike out {name_of(line.id).lower_ascii()}"
          on.click={change(it => it.retain(other => other.id != line.id))}
        >
          <Icon name={icons.x}/>
        </button>
      }
    </Sortable>
    <Postscript/>
    <footer>
      <button class="small" on.click={add_clause()}>
        <Icon name={icons.feather}/>"Add a clause"
      </button>
      <Copybook captain={captain} on.pick={change(it => it = lines_of(value))}/>
      <button
        class="ghost small"
        disabled={not draft_history.can_undo(captain)}
        on.click={state.undo_change(captain)}
      >
        <Icon name={icons.undo_2}/>"Undo"
      </button>
    </footer>
  </div>
}

view Copybook(captain: Captain, on.pick: List<Clause>) {
  <menus.Menu class="ghost small">
    view label() { <Icon name={icons.book_open}/> "Copy from…" }
    for model in Model.all {
      <menus.MenuItem on.click={on.pick(model.letter())}>{model.label}</menus.MenuItem>
    }
    for other in state.house.fleet if other != captain {
      <menus.MenuItem on.click={on.pick(state.drafts.letter(other))}>
        "{other.label}’s letter"
      </menus.MenuItem>
    }
  </menus.Menu>
}
