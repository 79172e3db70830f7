import test_tabs { css, role }
import ./helpers { open_game, sail_a_year }

test "the chart shows the date, the wind and the news of each port" with test_tabs {
  tab = open_game()
  expect tab.texts(css(".chart .date, .chart .wind")) == ["April 1405", "The kusi blows north"]
  expect tab.texts(css(".chart .name"))[..3] == ["Kilwa", "Mogadishu", "Aden"]
  expect tab.texts(css(".chart .happening")) == ["New coinage", "Treasure fleet", "Pilgrims"]
  expect tab.texts(css(".chart .months")) == ["1", "1", "2", "2", "2", "1", "1", "1", "2"]
}

test "the table and the letters give the same old prices" with test_tabs {
  tab = open_game()
  expect tab.texts(css(".markets td"))[12..18]
    == ["Aden", "2 months", "3 months old", "32", "81", "53"]
  expect tab.texts(css(".markets .cheapest")) == ["59", "53", "18"]
  expect tab.texts(css(".markets .dearest")) == ["115", "95", "64"]
  tab.click(role(:tab, "News"))
  expect tab.has_text(css("[data-port=aden]"), "Cloth is 32 here, gold 81 and porcelain 53.")
  expect tab.texts(css("[data-port=aden] small")) == ["January 1405 · 3 months old"]
}

test "the rules can be opened and closed" with test_tabs {
  tab = open_game()
  tab.click("How to play")
  expect tab.has_text(css("dialog"), "A captain follows the first clause that applies")
  tab.click("Close")
  expect tab.count(css("dialog")) == 0
}

test "every tab fits a phone, and the table of prices fits any window" with test_tabs {
  tab = open_game()
  tab.resize(375, 760)
  sail_a_year(tab)
  for name in ["Harbor", "Orders", "Journals", "News", "Ledger"] {
    tab.click(role(:tab, name))
    expect not tab.overflows_horizontally(css("html"))
  }

  for width in [375, 600, 960, 1100, 1250] {
    tab.resize(width, 760)
    expect not tab.overflows_horizontally(css(".markets"))
  }
}

test "the game goes on if the browser can't save it" with test_tabs {
  tab = open_game()
  tab.set_storage_full(true)
  sail_a_year(tab)
  expect tab.texts(css(".masthead dd")) == ["2 of 10", "3,518", "0", "3,518"]
}

test "random clicks never break the page" with test_tabs {
  set_time_limit(120s)
  tab = open_game()
  tab.set_frame_rate(4)
  sail_a_year(tab)
  tab.run_random_steps(80)
}
