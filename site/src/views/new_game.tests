import test_tabs { BrowserTab, css, role }
import ../helpers/games { old_seed, ten_years }
import ../helpers/player {
  enter, house_figures, open_first_game, open_game, open_orders, prices, sail_a_year,
}
import ../helpers/saves { put_save, save_of }
import ../rules/game { Chronicle, Move }

with test_tabs

// These years go by with no ship sent.
fn open_after(years: Size) -> BrowserTab {
  tab = open_orders(old_seed)
  put_save(tab, save_of(Chronicle { seed: old_seed, moves: List.filled(years, Move.sail([])) }))
  tab
}

test "the house gains a wing when it gains a rank, and only ships that are home are drawn" {
  tab = open_game(old_seed)
  expect tab.texts(css(".standing b")) == ["Peddler"] and tab.count(css(".wing")) == 1
  for _ in 0..2 { sail_a_year(tab) }
  expect tab.texts(css(".standing")) == ["Trader Next: Merchant, at a worth of 12,000"]
  expect tab.count(css(".wing")) == 2 and tab.count(css(".anchored")) == 2

  tab.click("Send the fleet")
  tab.click("Seal and sail")
  expect tab.count(css(".anchored")) == 0
}

test "the game ends when the last ship of the tenth year is home" {
  tab = open_after(9)
  tab.click("Add a clause")
  tab.type("Clause 5 order", "wait")
  enter(tab, "Clause 5 months", "9")
  sail_a_year(tab)
  expect house_figures(tab)[0] == "10 of 10" and not tab.is_visible("The books are closed")

  tab.click("Wait for the last ships")
  tab.click("Skip to April")
  expect tab.is_visible("The books are closed") and tab.count(css(".next")) == 0
  expect tab.texts(css(".final")) == ["Peddler, worth {house_figures(tab)[3]} dinars"]

  tab.click("Play again")
  tab.click("Replay the same years")
  sail_a_year(tab)
  expect house_figures(tab) == ["2 of 10", "3,518", "0", "3,518"]
}

test "starting again asks first, and works even while a year is going by" {
  tab = open_game(old_seed)
  before = prices(tab)
  sail_a_year(tab)
  tab.click("Start again")
  tab.click("Keep playing")
  expect house_figures(tab)[0] == "2 of 10"

  tab.click("Send the fleet")
  tab.click("Seal and sail")
  tab.click("Start again")
  tab.click("Start with new winds")
  expect house_figures(tab) == ["1 of 10", "2,000", "0", "2,000"]
    and tab.is_visible("Send the fleet")
  expect prices(tab) != before
}

test "the main button of a finished game asks before it erases the house" {
  tab = open_game(old_seed)
  put_save(tab, save_of(ten_years()))
  tab.click(css(".ending .primary"))
  expect house_figures(tab)[3] == "37,579"
  expect tab.is_visible("Your house, its letters and its journals will be lost.")
}

test "no button that's worded on the page erases a game in one click, even after it has ended" {
  set_time_limit(120s)
  tab = open_after(each(9, 10))
  desk_tab = role(:tab, each("Harbor", "Orders", "Journals", "News", "Ledger"))
  tab.click(desk_tab)
  for words in tab.texts(css("button")) {
    tab.click(desk_tab)
    button = css("button:enabled", text: words)
    if tab.count(button) != 1 { continue }
    tab.click(button)
    tab.press("escape")
    expect (words, house_figures(tab)[0]) == (words, "10 of 10")
  }
}

test "the first year goes just as README.md shows it" {
  tab = open_first_game()
  tab.click("Orders")
  expect tab.texts(css(".fleet small"))[..2] == ["900 dinars", "1,100 dinars"]
  expect tab.texts(css(".forecast"))
    == ["Rehearsal, at the last known prices Cambay, and home in January 1406 +739"]

  sail_a_year(tab)
  expect tab.texts(css(".log > li:has(.ship) :is(.month, p, .gain)"))
    == ["Jan", "Zuhura is home Calicut", "+1,214", "Feb", "Baraka is home Cambay", "+749"]
  expect house_figures(tab) == ["2 of 10", "3,963", "0", "3,963"]

  tab.click("Read Baraka’s journal")
  expect tab.texts(css(".mishap")) == ["We lay becalmed, and lost a month."]
}

test "the first game opens well, and has pirates even for a player who changes nothing" {
  tab = open_first_game()
  expect prices(tab)[..3] == ["37", "51", "119"]
  for _ in 0..6 { sail_a_year(tab) }
  expect house_figures(tab)[1] == "12,589"
  tab.click("Ledger")
  tab.click("Baraka’s journal of 1410")
  expect tab.texts(css(".mishap")).has("Pirates took 3 lots of gold and 6 dinars.")
}
