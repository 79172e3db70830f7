import test_tabs { css, open_tab }

test "the chart shows the date, the wind and the news of each port" with test_tabs {
  tab = open_tab("/")
  expect tab.texts(css(".chart .date, .chart .wind")) == ["April 1405", "The kusi blows north"]
  expect tab.texts(css(".chart .name"))[..3] == ["Kilwa", "Mogadishu", "Aden"]
  expect tab.texts(css(".chart .happening")) == ["New coinage", "Treasure fleet", "Pilgrims"]
  expect tab.texts(css(".chart .months")) == ["1", "1", "2", "2", "2", "1", "1", "1", "2"]
}
