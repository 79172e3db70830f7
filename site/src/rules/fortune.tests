// Folds in everything that a game on this seed can meet, from its oldest letter to its last ship.
fn fingerprint(seed: Int) -> Int {
  fortune = Fortune { seed }
  var folded = 0
  for month in -30..=144 {
    for port in Port.all {
      Scene { prices, happening, .. } = fortune.scene(port, month)
      facts = [
        prices.cloth,
        prices.gold,
        prices.porcelain,
        happening.map(it => Int(it) + 1) else 0,
        Int(fortune.weather(port, month)),
      ] + Port.all.map(to => if fortune.has_sailing(port, to, month) { 1 } else { 0 })

      for fact in facts { folded = (folded * 1009 + fact) % 1_000_000_007 }
    }
  }

  folded
}

// A saved game is replayed from its seed, so a change here changes the past of every one. A first
// game has 1438, or 1402 in an older save, and the others are the ends of a new game's range.
test "a seed gives the same prices, happenings, weather and sailings as it always has" {
  expect [1438, 1402, 0, 999_999_999].map(fingerprint)
    == [251_561_334, 88_797_976, 203_175_590, 182_896_758]
}
