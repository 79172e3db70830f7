// Each good has a small picture, so that it can be picked out of a sentence or a table.
import ../rules/goods { Good }

pub view GoodIcon(good: Good) {
  <svg class="good-icon" viewBox="0 0 20 20" aria-hidden="true">
    match good {
      :cloth => {
        <rect x="2" y="5" width="16" height="11" rx="2" fill="#b2412e"/>
        <path d="M 6 5 v 11 M 14 5 v 11 M 2 10.5 h 16" stroke="#f3d9a0" stroke-width="1.3"/>
      }
      :gold => {
        <path d="M 1.5 16 L 5 7 H 15 L 18.5 16 Z" fill="#e2ab2f" stroke="#8f6412"/>
        <path d="M 6.5 9.5 h 5" stroke="#fff2c0" stroke-width="1.4" stroke-linecap="round"/>
      }
      :porcelain => {
        <path
          d="M 7 2 h 6 l -1 3 c 6 3 5 9 1 13 h -6 c -4 -4 -5 -10 1 -13 Z"
          fill="#fff"
          stroke="#2b4f9e"
        />
        <path
          d="M 4.5 10.5 q 2.7 -3 5.5 0 t 5.5 0 M 6 14.5 h 8"
          fill="none"
          stroke="#2b4f9e"
          stroke-width="1.4"
        />
      }
    }
  </svg>
}
