// Each captain has a color, for a turban or a scarf here and for a sail on the chart.
import ../rules/captains { Captain }

pub table color(captain: Captain) -> Literal {
  :baraka  => "#e0852f"
  :zuhura  => "#d4577f"
  :kanji   => "#6faf5a"
  :ramisht => "#9a7bd6"
  :mithqal => "#e3c23c"
  :nadim   => "#4f9fdc"
}

table skin(captain: Captain) -> Literal {
  :baraka or :zuhura => "#74462a"
  :kanji or :mithqal => "#a06a3e"
  :ramisht or :nadim => "#c48f5c"
}

pub view Portrait(captain: Captain) {
  <svg class="portrait" viewBox="0 0 48 48" aria-hidden="true">
    <rect width="48" height="48" fill="#1b4b58"/>
    <path d="M 4 48 q 2 -13 20 -13 t 20 13 Z" fill="#f3ead2"/>
    if captain == :zuhura {
      <path d="M 9 48 q 2 -14 2 -25 a 13 15 0 0 1 26 0 q 0 11 2 25 Z" fill={color(captain)}/>
    }
    <ellipse cx="24" cy="25" rx="9" ry="11" fill={skin(captain)}/>
    <Beard captain={captain}/>
    <Headdress captain={captain}/>
    <path
      d="M 19 24.5 h 2.4 M 26.6 24.5 h 2.4"
      stroke="#1d120a"
      stroke-width="1.7"
      stroke-linecap="round"
    />
    <path d="M 21.5 31 q 2.5 1.6 5 0" fill="none" stroke="#3a1a10" stroke-linecap="round"/>
  </svg>
}

view Beard(captain: Captain) {
  match captain {
    :baraka | :ramisht | :mithqal => <path
      d="M 15 26 q 0 13 9 15 q 9 -2 9 -15 q -3 8 -9 7.5 q -6 0.5 -9 -7.5 Z"
      fill={if captain == :baraka { "#dcd7cc" } else { "#24170e" }}
    />
    :kanji => <path d="M 18 30 q 3 -3 6 -1.5 q 3 -1.5 6 1.5 q -6 -1 -12 0 Z" fill="#24170e"/>
    :zuhura | :nadim => {}
  }
}

view Headdress(captain: Captain) {
  live outline = match captain {
    :baraka => "M 15 20 v -8 q 9 -4 18 0 v 8 q -9 -3 -18 0 Z"
    :zuhura => "M 13 25 q 1 -14 11 -14 t 11 14 q -4 -7 -11 -7 t -11 7 Z"
    :nadim => "M 14 21 l 1 -9 l 13 -8 l 5 9 l 1 8 q -10 -4 -20 0 Z"
    else => "M 14 23 c -7 -10 1 -17 10 -17 s 17 7 10 17 q -10 -8 -20 0 Z"
  }

  <path d={@outline} fill={color(captain)}/>
  <path d="M 16 17 q 8 -5 16 -3" fill="none" stroke="#00000040"/>
}
