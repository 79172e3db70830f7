// The tab with the house's accounts: its worth each year, each voyage, and who has had what.
import fields
import extra/data_table
import ../rules/calendar
import ../rules/house { Homecoming }
import ../rules/shares { Settlement }
import ../screen
import ../state
import ../words/phrases
import ../words/year_log
import ./gain { Gain }
import ./reckoning { Division, payments }

pub view Ledger() {
  live homecomings = state.house.homecomings()

  <h3>"The house’s worth each April"</h3>
  <div class="sheet"><WorthGraph worths={state.house.worths}/></div>
  if @homecomings.is_empty() {
    <p class="hint">"Each voyage will be entered here when it ends."</p>
  } else {
    purses = @homecomings.sum(home => home.voyage.situation.purse)
    <h3>"Who has had the {phrases.dinars(purses)} that your ships brought home"</h3>
    <div class="sheet stack"><Division payments={payments(total(@homecomings), "Captains")}/></div>
    <h3>"Voyages"</h3>
    <Voyages homecomings={@homecomings}/>
  }
}

fn total(homecomings: [Homecoming]) -> Settlement {
  paid = homecomings.map(home => home.settlement)
  Settlement {
    wages: paid.sum(it => it.wages),
    stake_repaid: paid.sum(it => it.stake_repaid),
    house: paid.sum(it => it.house),
    captain: paid.sum(it => it.captain),
    crew: paid.sum(it => it.crew),
    alms: paid.sum(it => it.alms),
  }
}

const graph_width = 660
const baseline = 150
const tallest_bar = 128

// There's a place for every year of the game, so the graph fills from the left.
view WorthGraph(worths: List<Int>) {
  live places = max(worths.size, house.years_of_trade + 1)
  live step = graph_width / @places
  live highest = max(5000, worths.max() else 0)

  <svg
    class="worths"
    viewBox="0 0 {graph_width} 172"
    role="img"
    aria-label="Worth each April: {worths.map(it => it.with_commas()).join("; ")}"
  >
    for year in 0..@places {
      middle = year * @step + @step / 2
      <text class="year" x={middle} y={baseline + 18}>"{calendar.first_year + year}"</text>
      worth = worths.get(year) else continue
      height = worth * tallest_bar / @highest
      <rect x={middle - 19} y={baseline - height} width="38" height={height} rx="2"/>
      <text class="worth" x={middle} y={baseline - height - 6}>{worth.with_commas()}</text>
    }
    <path d="M 0 {baseline} H {graph_width}"/>
  </svg>
}

data Row { number: Int, year: Text, captain: Text, ports: Text, stake: Int, gain: Int }
Row is fields.Fields

fn row_for(home: Homecoming) -> Row {
  Row {
    number: home.number,
    year: "{calendar.year_of(home.voyage.began)}",
    captain: home.voyage.commission.captain.label,
    ports: year_log.itinerary(home.voyage),
    stake: home.voyage.commission.stake,
    gain: home.voyage.gain(),
  }
}

view Voyages(homecomings: List<Homecoming>) {
  live columns = [
    data_table.column("year", "Year"),
    data_table.column("captain", "Captain"),
    data_table.column("ports", "Ports"),
    data_table.column("stake", "Stake", numeric: true),
    data_table.column("gain", "Your gain", numeric: true),
  ]
  live table =
    data_table.table(homecomings.reversed().map(row_for), row => "{row.number}", @columns)

  <data_table.Table table={@table} label="Voyages" cards={false} class="account voyages">
    view cell(row, field) {
      match field {
        "year" => "{row.year}"
        "captain" => <button
          class="link"
          aria-label="{row.captain}’s journal of {row.year}"
          on.click={screen.show_journal(row.number)}
        >
          {row.captain}
        </button>
        "ports" => <span class="ports">{row.ports}</span>
        "stake" => "{row.stake.with_commas()}"
        else => <Gain coins={row.gain}/>
      }
    }
  </data_table.Table>
  if @table.page_count > 1 { <data_table.Footer table={@table}/> }
}
