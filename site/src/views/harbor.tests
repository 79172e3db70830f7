import test_tabs { BrowserTab, css }
import ../helpers/games { first_seed, old_seed, ten_years }
import ../helpers/player {
  copy_letter, enter, house_figures, open_another_tab, open_game, open_orders, open_save,
  sail_a_year,
}
import ../helpers/saves { save_of }
import ../rules/game { Chronicle }

with test_tabs

// Baraka is told to wait at Cambay until the wind for home has gone.
fn strand_baraka() -> BrowserTab {
  tab = open_orders(old_seed)
  tab.click("Add a clause")
  tab.type("Clause 5 order", "wait")
  enter(tab, "Clause 5 months", "8")
  sail_a_year(tab)
  tab
}

test "the first year can be sailed as it stands, and the strongbox gains what the log says" {
  tab = open_game(old_seed)
  expect house_figures(tab) == ["1 of 10", "2,000", "0", "2,000"]
  sail_a_year(tab)
  expect tab.texts(css(".ship p")) == ["Baraka is home Cambay", "Zuhura is home Calicut"]

  // These were worked out apart from the game, lot by lot from each month's town prices.
  expect tab.texts(css(".ship .gain")) == ["+636", "+882"]
  expect house_figures(tab) == ["2 of 10", "3,518", "0", "3,518"]
  expect tab.texts(css(".word"))
    .has("From Aden: A new coin is being struck, and the mint is hungry for gold.")
}

test "nothing is sent until the letters are sealed" {
  tab = open_orders(old_seed)
  enter(tab, "Stake", "0")
  tab.click("Send the fleet")
  expect tab.has_text(css("dialog"), "Baraka stays in port, with no stake.")
  expect tab.has_text(css("dialog"), "Zuhura takes 1,200 dinars.")
  expect tab.is_visible("That leaves 800 dinars in the strongbox.")
  tab.click("Not yet")
  expect house_figures(tab) == ["1 of 10", "2,000", "0", "2,000"]
}

test "the letter of a captain who is away can be read but not changed, even after a reload" {
  tab = strand_baraka()
  tab.reload()
  expect house_figures(tab)[2] == "900" and tab.is_visible("Baraka is away")
  expect tab.attribute(css(".rumor"), "data-port") == "cambay"
  tab.click("Orders")
  expect tab.texts(css(".sealed li")).last() == "At Cambay, wait up to 8 months."
  expect tab.count(css(".desk select, .desk input")) == 0
  expect tab.has_text(css(".whereabouts"), "Last heard of at Cambay")

  sail_a_year(tab)
  tab.click("Orders")
  expect tab.value("Clause 5 months") == "8"
}

test "a year's log has a ship that was sent the year before, and none of that year's news" {
  tab = strand_baraka()
  old_news = "From Aden: A new coin is being struck, and the mint is hungry for gold."
  expect tab.is_visible(old_news)
  sail_a_year(tab)

  // Both leave India in October, but Baraka is becalmed.
  expect tab.texts(css(".ship b")) == ["Zuhura is home", "Baraka is home"]
  expect not tab.is_visible(old_news)
}

test "sailing in one tab takes away the question in another, so that a year isn't sent twice" {
  (first, second) = (open_game(old_seed), open_another_tab())
  second.click("Send the fleet")
  expect second.is_visible("Seal and sail")
  sail_a_year(first)
  expect not second.is_visible("Seal and sail") and house_figures(second) == house_figures(first)
}

test "a ship that's told to wait at Kilwa is known to be there" {
  tab = open_orders(old_seed)
  tab.type("Clause 1 order", "wait")
  enter(tab, "Clause 1 months", "12")
  sail_a_year(tab)
  expect tab.texts(css(".away small")) == ["The ship is in the harbor, under sealed orders."]
}

test "a finished game names no next rank" {
  tab = open_save(save_of(ten_years()))
  expect tab.texts(css(".standing")) == ["Great Shipowner"]
}

// The saved game's last three moves buy a ship in the tenth year, send the fleet, and wait for it.
test "a next rank is named until the books are closed, and no longer" {
  whole = ten_years()
  moves = whole.moves[..whole.moves.size - each(0..=3)]
  tab = open_save(save_of(Chronicle { ..whole, moves }))
  expect tab.is_visible("The books are closed") == (moves == whole.moves)
  expect tab.has_text(css(".standing"), "Next: ") == (moves != whole.moves)
}

test "a year can go by with no ship sent" {
  tab = open_orders(first_seed)
  for captain in ["Baraka", "Zuhura"] {
    tab.click(captain)
    enter(tab, "Stake", "0")
  }

  tab.click("Send the fleet")
  expect tab.is_visible("No ship will sail this year.")
  expect tab.is_visible("That leaves 2,000 dinars in the strongbox.")
  for button in ["Seal and sail", "Skip to April"] { tab.click(button) }
  expect house_figures(tab) == ["2 of 10", "2,000", "0", "2,000"]
  expect tab.is_visible("The year from April 1405") and tab.count(css(".ship")) == 0
}

test "a ship with a blank letter is home at once, and its gain of nothing isn't a loss" {
  tab = open_orders(first_seed)
  copy_letter(tab, "A blank sheet")
  expect tab.texts(css(".forecast")) == ["Rehearsal, at the last known prices Never left Kilwa +0"]

  sail_a_year(tab)
  expect tab.texts(css(".log > li:has(.ship) :is(.month, p, .gain)"))
    == ["Apr", "Baraka is home Never left Kilwa", "+0", "Jan", "Zuhura is home Calicut", "+1,278"]
  expect tab.count(css(".gain.loss")) == 0 and house_figures(tab)[3] == "3,278"

  tab.click("Read Baraka’s journal")
  expect tab.texts(css(".verdicts li")) == ["The sheet was blank."]
}

test "a loss is marked wherever it's shown, and a gain isn't" {
  tab = open_orders(first_seed)
  for clause in [1, 4] { enter(tab, "Clause {clause} amount", "10") }
  expect tab.texts(css(".forecast .gain.loss")) == ["−54"]

  sail_a_year(tab)
  for place in ["Harbor", "Ledger"] {
    tab.click(place)
    expect tab.texts(css(".gain.loss")) == ["−60"]
    expect tab.texts(css(".gain:not(.loss)")) == ["+1,278"]
  }

  for button in ["Orders", "Try it in past years"] { tab.click(button) }
  expect tab.texts(css(".trials .year .gain.loss")) == ["−60", "−60"]
}
