// The three goods, and the happenings that move their prices.

pub table Good | label: Str {
  cloth        | "Cloth"
  gold         | "Gold"
  porcelain    | "Porcelain"
}

// A number for each good, such as its price or how many lots of it are aboard.
pub data PerGood { cloth: Int = 0, gold: Int = 0, porcelain: Int = 0 }

pub fn PerGood.from(number_for: fn(Good) -> Int) -> PerGood {
  PerGood { cloth: number_for(:cloth), gold: number_for(:gold), porcelain: number_for(:porcelain) }
}

pub fn PerGood.of(self, good: Good) -> Int {
  match good {
    :cloth => @cloth
    :gold => @gold
    :porcelain => @porcelain
  }
}

pub fn PerGood.set(edit self, good: Good, number: Int) {
  match good {
    :cloth => @cloth = number
    :gold => @gold = number
    :porcelain => @porcelain = number
  }
}

pub fn PerGood.add(edit self, good: Good, amount: Int) {
  match good {
    :cloth => @cloth += amount
    :gold => @gold += amount
    :porcelain => @porcelain += amount
  }
}

pub fn PerGood.total(self) -> Int { @cloth + @gold + @porcelain }

// Something that goes on in a port for a year or so. It multiplies one good's price by `percent`.
pub table Happening | label: Str       | good: Good? | percent: Int {
  cotton_harvest    | "Cloth glut"     | :cloth      | 68
  pilgrims          | "Pilgrims"       | :cloth      | 145
  gold_caravan      | "Gold glut"      | :gold       | 74
  new_coinage       | "New coinage"    | :gold       | 135
  treasure_fleet    | "Treasure fleet" | :porcelain  | 66
  royal_wedding     | "Royal wedding"  | :porcelain  | 140
  pirates           | "Pirates"        | none        | 100
}
