// A picture of Kilwa from the sea. The house grows with its rank, and the ships that are home lie
// at anchor.
import ../chart/ships { Dhow }
import ../rules/calendar
import ../rules/captains { Captain }
import ../rules/ranks { Rank }

// One part of the house, which stands from this rank on.
data Wing { rank: Rank, x: Int, width: Int, top: Int, bottom: Int = 118 }

const wings: List<Wing> = [
  Wing { rank: :prince, x: 96, width: 30, top: 26 },
  Wing { rank: :elder, x: 150, width: 44, top: 40, bottom: 64 },
  Wing { rank: :shipowner, x: 60, width: 74, top: 78 },
  Wing { rank: :merchant, x: 214, width: 58, top: 86 },
  Wing { rank: :trader, x: 140, width: 64, top: 64, bottom: 90 },
  Wing { rank: :peddler, x: 127, width: 90, top: 90 },
]

pub view Waterfront(rank: Rank, in_harbor: List<Captain>, month: Int) {
  <svg
    class="waterfront"
    data-wind={calendar.wind_in(month)}
    viewBox="0 0 720 170"
    role="img"
    aria-label="Your house on the waterfront at Kilwa"
  >
    <defs>
      <linearGradient id="sky" x2="0" y2="1">
        <stop class="zenith" offset="0"/>
        <stop class="horizon" offset="0.7"/>
      </linearGradient>
    </defs>
    <rect width="720" height="170" fill="url(#sky)"/>
    <circle class="sun" cx="610" cy="84" r="26"/>
    <path class="cloud" d="M 440 44 h 96 m -70 10 h 100 M 640 30 h 50 M 260 26 h 70"/>
    <Town/>
    <rect class="sea" y="112" width="720" height="58"/>
    <path class="shore" d="M 0 108 H 400 q 34 2 50 12 q -130 12 -450 12 Z"/>
    for wing in wings if Int(wing.rank) <= Int(rank) key wing.rank { <Walls wing={wing}/> }
    if Int(rank) >= Int(Rank.elder) {
      <path class="dome" d="M 154 37 q 0 -17 18 -23 q 18 6 18 23 Z"/>
    }
    <path class="door" d="M 164 118 v -13 q 0 -6 8 -10 q 8 4 8 10 v 13 Z"/>
    for (x, lean) in [(26, -6), (44, 7), (290, 5), (410, 9)] key x { <Palm x={x} lean={lean}/> }
    <path
      class="ripples"
      d="M 30 148 h 40 m 50 10 h 60 m 40 -12 h 36 m 320 -24 h 66 m -54 8 h 42 m 30 30 h 40"
    />
    for captain in in_harbor {
      berth = Int(captain)
      <g
        class="anchored"
        transform="translate({405 + berth * 55} {if berth % 2 == 0 { 158 } else { 142 }}) scale(1.35)"
      >
        <g class="bobbing" style.animation-delay="{-berth * 900}ms"><Dhow captain={captain}/></g>
      </g>
    }
  </svg>
}

// The Great Mosque's domes, and the roofs around them.
view Town() {
  <g class="town">
    <path d="M 0 112 V 88 h 30 v -8 h 34 v 14 H 272 v -14 h 22 v 8 h 96 v 10 h 24 v 14 Z"/>
    for dome in 0..4 {
      <path d="M {302 + dome * 21} 89 q 0 -11 9 -14 q 9 3 9 14 Z"/>
    }
  </g>
}

view Walls(wing: Wing) {
  <g class="wing">
    <rect class="wall" x={wing.x} y={wing.top} width={wing.width} height={wing.bottom - wing.top}/>
    <path class="battlements" d="M {wing.x} {wing.top - 1} h {wing.width}"/>
    for window in 0..wing.width / 18 {
      x = wing.x + (window * 2 + 1) * wing.width / (wing.width / 18 * 2)
      <path class="window" d="M {x - 3} {wing.top + 18} v -7 l 3 -4 l 3 4 v 7 Z"/>
    }
  </g>
}

view Palm(x: Int, lean: Int) {
  <g class="palm" transform="translate({x} 120) rotate({lean})">
    <path class="trunk" d="M 0 0 q 4 -28 0 -54"/>
    for angle in [-150, -110, -65, -25, 15, 165] {
      <path d="M 0 0 q 13 -9 26 3 q -13 -3 -26 -3 Z" transform="translate(0 -54) rotate({angle})"/>
    }
  </g>
}
