test "a profit is divided by qirats, and the odd coins are alms" {
  // The profit is 515, and a qirat of it is 21.46.
  expect settle(1575, 1000, 60, 7)
    == Settlement { wages: 60, stake_repaid: 1000, house: 321, captain: 150, crew: 42, alms: 2 }
}

test "the house bears a loss alone" {
  expect settle(700, 1000, 60, 7)
    == Settlement { wages: 60, stake_repaid: 640, house: 0, captain: 0, crew: 0, alms: 0 }
}

test "a purse that can't cover the wages all goes to the crew" {
  settlement = settle(40, 1000, 60, 7)
  expect settlement.wages == 40 and settlement.paid_to_house() == 0 and settlement.profit() == 0
}
