// The latest letter from each port, beside a graph of the prices in all of its letters.
import ../rules/calendar
import ../rules/goods { Good }
import ../rules/house { House }
import ../rules/news { Report }
import ../words/correspondence
import ../words/phrases
import ./good_icon { GoodIcon }

pub view LetterBook(house: House) {
  <p class="hint">
    "This is all that you know of the markets. Each letter was already old when it came, and will be older still when your ship gets there. "
    if house.month() > 0 {
      "The graphs follow each price through all the letters that you’ve had."
    }
  </p>
  <ul class="letters">
    for report in house.news.reports key report.port {
      history = house.letter_book.map(it => it.report).filter(it => it.port == report.port)
      <li class="sheet" data-port={report.port}>
        <header>
          <h3>{report.port.label}</h3>
          <small>
            "{calendar.date(report.month)} · {phrases.age(house.month() - report.month)}"
          </small>
        </header>
        <blockquote>
          <p>{correspondence.letter_text(report)}</p>
          <cite>{correspondence.correspondent(report.port)}</cite>
        </blockquote>
        if history.size > 1 {
          <div class="histories">
            for good in Good.all { <PriceHistory good={good} history={history}/> }
          </div>
        }
      </li>
    }
  </ul>
}

// `history` has at least two reports, oldest first.
view PriceHistory(good: Good, history: List<Report>) {
  live prices = history.map(report => report.scene.prices.of(good))
  live (low, high) = (@prices.min() else 0, @prices.max() else 0)
  live (first, last) = (history[0].month, history[history.size - 1].month)
  live points = history.map(report => {
    x = 2 + (report.month - @first) * 96 / (@last - @first)
    y = 26 - (report.scene.prices.of(good) - @low) * 24 / max(1, @high - @low)
    "{x},{y}"
  })

  <figure data-good={good}>
    <svg viewBox="0 0 100 28" role="img" aria-label="{good.label} in past letters">
      <polyline points={@points.join(" ")}/>
    </svg>
    <figcaption><GoodIcon good={good}/>"{@low}–{@high}"</figcaption>
  </figure>
}
