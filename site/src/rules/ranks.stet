// What the town calls you, by what your house is worth.

pub table Rank | label: Str            | worth: Int | epitaph: Str {
  peddler      | "Peddler"             | 0          | "The monsoon has kept its secrets. But the roof still stands, and there are always other winds."
  trader       | "Trader"              | 5000       | "Your name is good on the quay at Kilwa, if not yet beyond it."
  merchant     | "Merchant"            | 12_000     | "You have a coral-stone house, and letters from six ports. Your father would be content."
  shipowner    | "Great Shipowner"     | 25_000     | "Brokers from Aden to Calicut know your seal, and put on their best turbans for your captains."
  elder        | "Elder of Kilwa"      | 40_000     | "You have paid for a new dome on the Great Mosque, and set porcelain bowls in its vault."
  prince       | "Rival to the Sultan" | 60_000     | "They say in Malacca that the monsoon waits for your letters before it turns."
}

pub fn rank_of(worth: Int) -> Rank {
  Rank.all.last_where(rank => rank.worth <= worth) else :peddler
}

pub fn Rank.next(self) -> Rank? { Rank.all.get(Int(self) + 1) }

expect rank_of(4999) == :peddler and rank_of(5000) == :trader and rank_of(90_000) == :prince
expect Rank.peddler.next() == :trader and Rank.prince.next() is none
