<svg xmlns="http://www.w3.org/2000/svg" viewBox="-28 -46 56 56">
  <rect x="-28" y="-46" width="56" height="56" rx="10" fill="#14404f"/>
  <path d="M 19 -9 L -9 -41 Q -9 -22 -17 -9 Q 2 -14 19 -9 Z" fill="#f8f0dc"/>
  <path d="M -21 -6 H 13 L 23 -8 Q 18 1 11 3 H -16 Z" fill="#e0b354"/>
</svg>
