// The captains that the house can take as partners, and the terms that each one asks.
import ./shares { CaptainQirats, Coins }

pub table Talent | label: Str     | description: Str {
  loyal          | "Old friend"   | "Sailed for your father, and asks the smallest share."
  stower         | "Careful"      | "Stows so well that storms take nothing."
  pilot          | "Star pilot"   | "Always finds a breeze, and is never becalmed."
  haggler        | "Quiet dealer" | "Moves a market half as much as anyone else."
  guarded        | "Well armed"   | "Carries archers, so pirates keep away."
  roomy          | "Great junk"   | "Has the largest hold on the ocean."
}

// The hold is in lots of any good, the wages are the whole crew's for a month, and the price is
// what the house pays for the ship. The house starts with the two ships that have no price.
pub table Captain | label: Str | ship: Str | talent: Talent | hold: Size | qirats: CaptainQirats
    | wages: Coins | price: Coins {
  baraka  | "Baraka"  | "Tern"         | :loyal   | 30  | 4 | 6  | 0
  zuhura  | "Zuhura"  | "Morning Star" | :stower  | 40  | 6 | 8  | 0
  kanji   | "Kanji"   | "Sure Needle"  | :pilot   | 40  | 6 | 8  | 1200
  ramisht | "Ramisht" | "Soft Word"    | :haggler | 60  | 7 | 12 | 2500
  mithqal | "Mithqal" | "Leopard"      | :guarded | 70  | 6 | 16 | 4000
  nadim   | "Nadim"   | "Nine Clouds"  | :roomy   | 110 | 5 | 22 | 6000
}
