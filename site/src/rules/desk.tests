import ./game { Game }

fn coins(desk: Desk) -> List<Int> { desk.stakes(Game(1).house).map(stake => stake.coins) }

test "the latest stake is met first, and the others come back when it's lowered" {
  var desk = Desk {}
  expect coins(desk) == [900, 1100]
  desk.wish(:zuhura, 1700)
  expect coins(desk) == [300, 1700]
  desk.wish(:zuhura, 500)
  expect coins(desk) == [900, 500]
  desk.wish(:baraka, 9000)
  expect coins(desk) == [2000, 0]
  expect desk.commissions(Game(1).house).map(it => it.captain) == [Captain.baraka]
}

test "dividing by hold stakes every coin" {
  var desk = Desk {}
  desk.divide_by_hold(Game(1).house)
  expect coins(desk) == [857, 1143]
}
