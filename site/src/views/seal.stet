// The house's seal, in red wax.

pub view Seal() {
  <svg class="seal" viewBox="-24 -24 48 48" aria-hidden="true">
    <path
      d="M 0 -22 q 9 -2 14 4 t 8 14 q 2 9 -5 17 t -15 9 q -10 1 -17 -6 t -7 -16 q 0 -10 7 -15 t 15 -7"
      fill="#9c2f1c"
    />
    <circle r="15" fill="#ad3a25" stroke="#74200f" stroke-width="1.5"/>
    <path d="M -9 4 h 19 l -4 5 h -11 Z M -8 2 L 5 -11 Q 8 -4 6 2 Z" fill="#f0b9a0"/>
  </svg>
}
