// These are what the captains agreed to, in every saved game as well as in the next.
test "each captain has the same talent, hold, share, wages and price as ever" {
  expect Captain.all.map(it => (it.name, it.talent.name, it.hold, it.qirats, it.wages, it.price))
    == [
      ("baraka", "loyal", 30, 4, 6, 0),
      ("zuhura", "stower", 40, 6, 8, 0),
      ("kanji", "pilot", 40, 6, 8, 1200),
      ("ramisht", "haggler", 60, 7, 12, 2500),
      ("mithqal", "guarded", 70, 6, 16, 4000),
      ("nadim", "roomy", 110, 5, 22, 6000),
    ]
}
