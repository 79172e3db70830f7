import ./rules/fortune { Fortune, Weather }
import ./rules/ports { Port }

test "the first game has every peril that a captain's talent guards against" {
  fortune = Fortune { seed: first_game.chronicle.seed }
  var weathers = Set<Weather>(), has_pirates = false
  for month in 0..120 {
    for port in Port.all {
      weathers.add(fortune.weather(port, month))
      if fortune.scene(port, month).happening == :pirates { has_pirates = true }
    }
  }

  expect weathers.has(:calm) and weathers.has(:storm) and has_pirates
}
