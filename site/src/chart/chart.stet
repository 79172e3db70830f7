// The chart of the ocean, with the wind that's blowing and what was last heard from each port.
import ../rules/calendar
import ../rules/news { News, Report }
import ../rules/ports { Port, lanes }
import ../words/phrases
import ./coasts
import ./courses
import ./geometry

const land = coasts.land_path()

// Where each streak of wind starts, when it's blowing north.
const gusts: List<(Int, Int)> = [
  (215, 520), (300, 470), (395, 445), (330, 345), (420, 300), (385, 215), (455, 200), (470, 420),
  (580, 420), (665, 290), (700, 225), (735, 300), (690, 440), (780, 450),
]

// Ships and routes are passed as children, and go between the land and the ports' names.
pub view Chart(news: News, children: view()) {
  <svg class="chart" viewBox="0 0 1000 600" role="img" aria-label="A chart of the Indian Ocean">
    <defs>
      <radialGradient id="deep" cx="52%" cy="68%" r="75%">
        <stop offset="0" stop-color="#14404f"/>
        <stop offset="1" stop-color="#1f6470"/>
      </radialGradient>
      <pattern id="stipple" width="14" height="14" patternUnits="userSpaceOnUse">
        <circle cx="3" cy="3" r="0.9" class="stipple"/>
        <circle cx="10" cy="10" r="0.7" class="stipple"/>
      </pattern>
    </defs>
    <rect width="1000" height="600" fill="url(#deep)"/>
    <CompassRose/>
    <Land/>
    for (from, to) in lanes key (from, to) { <Lane from={from} to={to}/> }
    <Monsoon month={news.month}/>
    children()
    for report in news.reports key report.port {
      <PortMark report={report}/>
    }
    <rect class="border" x="7" y="7" width="986" height="586"/>
  </svg>
}

view Land() {
  <path class="shoals wide" d={land}/>
  <path class="shoals" d={land}/>
  <path class="land" d={land}/>
  <path fill="url(#stipple)" d={land}/>
  for i, islet in coasts.islets key i {
    at = geometry.project(islet)
    <circle class="land" cx={at.x} cy={at.y} r="3"/>
  }
  <g class="regions">
    <text x="195" y="128">"Arabia"</text>
    <text x="690" y="80">"Hind"</text>
    <text x="80" y="425">"Zanj"</text>
    <text x="920" y="60">"China"</text>
  </g>
}

// A lane is marked with the months that it takes.
view Lane(from: Port, to: Port) {
  live line = courses.course(from, to)
  live middle = geometry.along(@line, 0.5)

  <path class="lane" d={geometry.path(@line)}/>
  <g class="months" transform="translate({@middle.text()})">
    <circle r="11"/>
    <text y="6">"{ports.months_between(from, to)}"</text>
  </g>
}

view CompassRose() {
  <g transform="translate(860 525)">
    for ray in 0..16 {
      <line class="rhumb" x2="1100" transform="rotate({F64(ray) * 22.5})"/>
    }
    <circle class="ring" r="34"/>
    for point in 0..8 {
      size = if point < 4 { 0.62 } else { 1.0 }
      <g transform="rotate({point * 90 + if point < 4 { 45 } else { 0 }}) scale({size})">
        <path class="rose" d="M 0 -50 L 8 -8 L 0 0 Z"/>
        <path class="rose shaded" d="M 0 -50 L -8 -8 L 0 0 Z"/>
      </g>
    }
  </g>
}

view Monsoon(month: Int) {
  live wind = calendar.wind_in(month)

  <g class="monsoon" data-wind={@wind}>
    for i, (x, y) in gusts key i {
      turn = if @wind == :kusi { 0 } else { 180 }
      <g transform="translate({x} {y}) rotate({turn - 32} 25 0)">
        <path
          class="gust"
          style.animation-delay="{-i * 730}ms"
          d="M 0 2 q 12 -7 25 -2 t 25 -2 m -9 -3 l 9 3 l -5 8"
        />
      </g>
    }
  </g>
  <text class="date" x="520" y="528">{calendar.date(month)}</text>
  <text class="wind" x="520" y="560">{phrases.capitalized(phrases.wind(@wind))}</text>
}

// Each name is set inland, where no course crosses it.
table label_offset(port: Port) -> (F64, F64) {
  :kilwa     => (-52.0, -6.0)
  :mogadishu => (-72.0, -20.0)
  :aden      => (36.0, -54.0)
  :hormuz    => (70.0, -14.0)
  :cambay    => (48.0, -44.0)
  :calicut   => (46.0, -68.0)
  :malacca   => (-4.0, 40.0)
}

view PortMark(report: Report) {
  live at = courses.position(report.port)
  live (dx, dy) = label_offset(report.port)

  <g class="port" class.home={report.port == :kilwa} transform="translate({@at.text()})">
    if report.scene.happening == :pirates {
      <circle class="danger" r="19"/>
    }
    <circle r="8"/>
    <text class="name" x={@dx} y={@dy}>{report.port.label}</text>
    if report.scene.happening is some(happening) {
      <text class="happening" x={@dx} y={@dy + 21.0}>{happening.label}</text>
    }
  </g>
}
