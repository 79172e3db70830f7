import test_tabs { BrowserTab, becomes_true, css, wait }
import ./helpers/games { first_seed, old_seed }
import ./helpers/player { house_figures, open_game }

with test_tabs

fn start_year(seed: Int) -> BrowserTab {
  tab = open_game(seed)
  tab.set_frame_rate(10)
  tab.click("Send the fleet")
  tab.click("Seal and sail")
  tab
}

fn wait_until(tab: BrowserTab, date: Str) {
  expect becomes_true(15s, () => tab.texts(css(".chart .date")) == [date])
}

test "the page shows each month's knowledge, and nothing of a ship before it's home" {
  tab = start_year(old_seed)
  expect tab.count(css(".vessel")) == 2 and house_figures(tab)[1..] == ["0", "2,000", "2,000"]

  wait_until(tab, "August 1405")
  expect tab.count(css(".vessel")) == 0 and tab.count(css(".ship.home")) == 0
  expect tab.texts(css(".markets td"))[24..30]
    == ["Cambay", "3 months", "9 months old", "18", "89", "95"]

  wait_until(tab, "December 1405")
  expect tab.count(css(".vessel")) - tab.count(css(".rumor")) == 2
    and tab.count(css(".ship.home")) == 0

  wait_until(tab, "January 1406")
  expect tab.is_visible("The kaskazi blows home") and tab.count(css(".ship.home")) == 2
  expect house_figures(tab)[1..] == ["3,518", "0", "3,518"]

  wait_until(tab, "April 1406")
  expect tab.is_visible("Send the fleet")
}

test "a reload in the middle of the year doesn't take it back" {
  tab = start_year(old_seed)
  wait(1s)
  tab.reload()
  expect house_figures(tab) == ["2 of 10", "3,518", "0", "3,518"]
}

test "no orders can be written while the year goes by" {
  tab = start_year(old_seed)
  tab.click("Orders")
  expect tab.count(css(".sealed")) == 1 and not tab.is_visible("Stake it all")
  wait_until(tab, "February 1406")
  expect tab.count(css(".desk select")) == 0
  tab.click("Kanji")
  expect tab.is_disabled("Buy the ship for 1,200 dinars")

  tab.click("Skip to April")
  expect tab.is_visible("Stake it all") and not tab.is_disabled("Buy the ship for 1,200 dinars")
}

test "Orders shows each sealed letter, and what has been heard of its ship so far" {
  tab = start_year(first_seed)
  tab.click("Orders")
  wait_until(tab, "June 1405")
  expect tab.texts(css(".whereabouts"))
    == ["Sent in April 1405 with 900 dinars. There has been no word."]
  expect tab.texts(css(".sealed li")) == [
    "At Kilwa, buy gold at 66 or less.",
    "At Kilwa, sail for Cambay.",
    "At Cambay, sell gold at 66 or more.",
    "At Cambay, buy cloth at 26 or less.",
  ]
  expect tab.is_visible("Sealed. Nothing can change it until Baraka is home.")

  wait_until(tab, "January 1406")
  expect tab.is_visible("Last heard of at Cambay, in September 1405.")
  tab.click("Zuhura")
  expect tab.is_visible("Zuhura is home, and no ship sails from Kilwa now.")
}
