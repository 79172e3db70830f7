import ./captains { Captain }
import ./game { Game }
import ./voyage { Commission }

// Plays ten years without ever changing a letter. The captains take the models in turn, and a ship
// is bought whenever there's plenty of coin.
fn final_worth(seed: Int, models: [Model]) -> Int {
  var game = Game(seed)
  while not game.house.is_closed() {
    for captain in Captain.all {
      is_cheap = captain.price + 1800 * game.house.fleet.size < game.house.coin
      if is_cheap and game.house.can_hire(captain) { game.hire(captain) }
    }

    ready = if game.house.is_sailing_season() { game.house.in_harbor() } else { [] }
    coin = game.house.coin
    holds = ready.sum(captain => captain.hold)
    game.play(:sail(ready.map(captain => Commission {
      captain,
      stake: min(captain.hold * 66, coin * captain.hold / holds),
      letter: models[Int(captain) % models.size].letter(),
    })))
  }

  game.house.worth()
}

test "every model letter makes money, but a fleet that spreads out makes more" {
  mixed = [Model.coasting, :calicut_porcelain, :malacca, :coasting, :malacca, :cambay_cloth]
  for seed in 1400..1403 {
    for model in Model.all {
      if model == :blank { continue }
      expect 8000 < final_worth(seed, [model]) < final_worth(seed, mixed)
    }
  }
}

test "a blank letter neither gains nor loses" { expect final_worth(1400, [:blank]) == 2000 }
