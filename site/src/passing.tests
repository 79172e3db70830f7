import test_tabs { BrowserTab, becomes_true, css, wait }
import ./helpers/games { old_seed }
import ./helpers/player { house_figures, open_game }

with test_tabs

fn start_year() -> BrowserTab {
  tab = open_game(old_seed)
  tab.set_frame_rate(10)
  tab.click("Send the fleet")
  tab.click("Seal and sail")
  tab
}

fn wait_until(tab: BrowserTab, date: Str) {
  expect becomes_true(15s, () => tab.texts(css(".chart .date")) == [date])
}

test "the page shows each month's knowledge, and nothing of a ship before it's home" {
  tab = start_year()
  expect tab.count(css(".vessel")) == 2 and house_figures(tab)[1..] == ["0", "2,000", "2,000"]

  wait_until(tab, "August 1405")
  expect tab.count(css(".vessel")) == 0 and tab.count(css(".ship.home")) == 0
  expect tab.texts(css(".markets td"))[24..30]
    == ["Cambay", "3 months", "9 months old", "18", "89", "95"]

  wait_until(tab, "December 1405")
  expect tab.count(css(".vessel")) - tab.count(css(".rumor")) == 2
    and tab.count(css(".ship.home")) == 0

  wait_until(tab, "January 1406")
  expect tab.is_visible("The kaskazi blows home") and tab.count(css(".ship.home")) == 2
  expect house_figures(tab)[1..] == ["3,518", "0", "3,518"]

  wait_until(tab, "April 1406")
  expect tab.is_visible("Send the fleet")
}

test "a reload in the middle of the year doesn't take it back" {
  tab = start_year()
  wait(1s)
  tab.reload()
  expect house_figures(tab) == ["2 of 10", "3,518", "0", "3,518"]
}

test "no orders can be written while the year goes by" {
  tab = start_year()
  tab.click("Orders")
  expect tab.count(css(".sealed")) == 1 and not tab.is_visible("Stake it all")
  wait_until(tab, "February 1406")
  expect tab.count(css(".desk select")) == 0
  tab.click("Kanji")
  expect tab.is_disabled("Buy the ship for 1,200 dinars")

  tab.click("Skip to April")
  expect tab.is_visible("Stake it all") and not tab.is_disabled("Buy the ship for 1,200 dinars")
}
