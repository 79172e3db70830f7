// Which part of the game the player is looking at. None of this is saved.
import ./rules/captains { Captain }
import ./state

pub table Tab | label: Str {
  harbor      | "Harbor"
  orders      | "Orders"
  journals    | "Journals"
  news        | "News"
  ledger      | "Ledger"
}

pub var tab = Tab.harbor
pub var captain = Captain.baraka
pub var are_trials_open = false

// The number of the journal that was asked for, and which of its ports is on the chart.
var journal: Int? = none
pub var stay: Int? = none

// The journal that's open, which is the latest until another is chosen.
pub live homecoming =
  state.house.ventures.get(@journal else -1)?.homecoming else state.house.homecomings().last()

// A long tab may have been scrolled far down, and the next one should be read from its top.
pub fn show(chosen: Tab) {
  if @tab == chosen { return }
  @tab = chosen
  Window.scroll_into_view("desk-top")
}

pub fn show_captain(chosen: Captain) {
  @captain = chosen
  show(:orders)
}

pub fn toggle_trials() { @are_trials_open = not @are_trials_open }

pub fn show_trials(chosen: Captain) {
  (@tab, @captain, @are_trials_open) = (:orders, chosen, true)
  Window.focus("trials-toggle")
  Window.scroll_into_view("trials")
}

pub fn show_journal(number: Int) {
  (@journal, @stay) = (number, none)
  show(:journals)
}

pub fn visit(position: Int) {
  @journal = @homecoming?.number
  @stay = if @stay == position { none } else { position }
  Window.scroll_into_view("outlook")
}

pub fn leave_stay() { @stay = none }

pub fn begin_year() {
  (@tab, @journal, @stay) = (:harbor, none, none)
  Window.scroll_into_view("outlook")
}

pub fn begin_game() {
  begin_year()
  @captain = :baraka
}
