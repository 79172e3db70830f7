// Cloth costs 20 in every old report.
fn stale(place: Port, month: Int) -> News {
  News.old(place, month, (_, _) => Scene { prices: PerGood { cloth: 20 } })
}

test "a ship brings Cambay's October price to Kilwa in January" {
  var cambay = stale(:cambay, 6)
  cambay.witness(Scene { prices: PerGood { cloth: 31 } })
  ship = cambay.carried_to(:kilwa)
  expect ship.place == :kilwa and ship.month == 9

  var kilwa = stale(:kilwa, 9)
  expect kilwa.of(:cambay).scene.prices.cloth == 20
  kilwa.hear(ship)
  expect kilwa.of(:cambay).month == 6 and kilwa.of(:cambay).scene.prices.cloth == 31
}

test "an older report never replaces a fresher one" {
  var kilwa = stale(:kilwa, 9)
  kilwa.witness(Scene { prices: PerGood { cloth: 44 } })
  kilwa.hear(stale(:cambay, 6).carried_to(:kilwa))
  expect kilwa.of(:kilwa).scene.prices.cloth == 44 and kilwa.of(:aden).month == 3
}
