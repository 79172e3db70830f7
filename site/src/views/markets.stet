// The last known prices in every port, as one person in one place knows them.
import fields
import extra/data_table
import ../rules/goods { Good }
import ../rules/news { News }
import ../rules/ports
import ../words/phrases

data Row { port: Text, sail: Int, age: Int, cloth: Int, gold: Int, porcelain: Int }
Row is fields.Fields

fn rows(known: News) -> List<Row> {
  known.reports.map(report => Row {
    port: report.port.label,
    sail: ports.months_between(known.place, report.port),
    age: known.month - report.month,
    cloth: report.scene.prices.cloth,
    gold: report.scene.prices.gold,
    porcelain: report.scene.prices.porcelain,
  })
}

pub view Markets(known: News) {
  live columns = [
    data_table.column("port", "Port"),
    data_table.column("sail", "Passage"),
    data_table.column("age", "News"),
  ] + Good.all.map(good => data_table.column(good.name, good.label, numeric: true))
  live table = data_table.table(rows(known), row => row.port, @columns)

  <data_table.Table table={@table} label="Last known prices" cards={false} class="account markets">
    view cell(row, field) {
      match field {
        "sail" => if row.sail == 0 { "here" } else { {phrases.months(row.sail)} }
        "age" => <i class.stale={row.age > 8}>{phrases.age(row.age)}</i>
        "cloth" => <Price known={known} good={:cloth} price={row.cloth}/>
        "gold" => <Price known={known} good={:gold} price={row.gold}/>
        "porcelain" => <Price known={known} good={:porcelain} price={row.porcelain}/>
        else => <b>{row.port}</b>
      }
    }
  </data_table.Table>
}

view Price(known: News, good: Good, price: Int) {
  live prices = known.reports.map(report => report.scene.prices.of(good))

  <span
    class="price"
    class.cheapest={@prices.min() == price}
    class.dearest={@prices.max() == price}
  >
    "{price}"
  </span>
}

pub view MarketKey() {
  <p>
    "Dinars a lot: " <span class="price cheapest">"cheapest"</span> " "
    <span class="price dearest">"dearest"</span>
  </p>
}
