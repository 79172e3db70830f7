import test_tabs { css, role }
import ../helpers/games { old_seed }
import ../helpers/player { open_game, sail_a_year }
import ../rules/fortune { Fortune }

test "Kilwa's graph of gold follows the town's price, month by month" with test_tabs {
  tab = open_game(old_seed)
  tab.click(role(:tab, "News"))
  expect tab.count(css("figure")) == 0
  sail_a_year(tab)
  tab.click(role(:tab, "News"))

  prices = List.filled_by(13, month => Fortune { seed: old_seed }.scene(:kilwa, month).prices.gold)
  (low, high) = (prices.min() else 0, prices.max() else 0)
  points =
    List.filled_by(13, month => "{2 + month * 8},{26 - (prices[month] - low) * 24 / (high - low)}")
  graph = "[data-port=kilwa] [data-good=gold]"
  expect tab.texts(css("{graph} figcaption")) == ["{low}–{high}"]
  expect tab.attribute(css("{graph} polyline"), "points") == points.join(" ")
  expect tab.has_text(css("[data-port=cambay]"), "I saw Baraka in October.")
}
