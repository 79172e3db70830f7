import test_tabs { BrowserTab, css }
import ../helpers/games { old_seed, ten_years }
import ../helpers/player { open_game, open_save, sail_a_year }
import ../helpers/saves { put_save, save_of }

with test_tabs

test "the ledger starts with only the inheritance" {
  tab = open_game(old_seed)
  tab.click("Ledger")
  expect tab.texts(css(".worth")) == ["2,000"]
  expect tab.is_visible("Each voyage will be entered here when it ends.")
}

test "the ledger adds up both voyages, and leads to their journals" {
  tab = open_game(old_seed)
  sail_a_year(tab)
  tab.click("Ledger")

  // The bars are 128 high at a worth of 5,000.
  expect tab.texts(css(".worth")) == ["2,000", "3,518"]
  expect tab.attribute(css(".worths rect:last-of-type"), "height") == "90"

  // Baraka brought 1,802 and Zuhura 2,495.
  expect tab.is_visible("Who has had the 4,297 dinars that your ships brought home")
  expect tab.texts(css(".payments dd")) == ["126", "2,000", "1,518", "471", "180", "2"]
  expect tab.texts(css(".voyages td"))
    == ["1405", "Zuhura", "Calicut", "1,100", "+882", "1405", "Baraka", "Cambay", "900", "+636"]

  tab.click("Baraka’s journal of 1405")
  expect tab.texts(css(".stays h4")) == ["Kilwa", "Cambay", "Kilwa"]
}

test "a saved game of ten years opens to the same worths as ever" {
  tab = open_game(old_seed)
  put_save(tab, save_of(ten_years()))
  expect tab.texts(css(".final")) == ["Great Shipowner, worth 37,579 dinars"]
  tab.click("Ledger")
  expect tab.texts(css(".worth")) == [
    "2,000", "3,710", "6,377", "7,802", "8,052", "7,877", "10,912", "12,314", "17,317", "25,125",
    "36,106", "37,579",
  ]
}

// The year, the captain and the gain of each voyage that's shown.
fn voyages(tab: BrowserTab) -> List<Text> {
  tab.texts(css(".voyages td")).chunks(5).map(cells => "{cells[0]} {cells[1]} {cells[4]}")
}

test "the voyages of ten years are shown 25 at a time, and can be sorted by their gain" {
  tab = open_save(save_of(ten_years()))
  tab.click("Ledger")
  expect voyages(tab).size == 25
  tab.click("Your gain")
  expect voyages(tab)[..3] == ["1409 Zuhura −444", "1407 Zuhura −436", "1408 Zuhura −354"]
  tab.click("Your gain")
  expect voyages(tab)[..3] == ["1414 Mithqal +3,966", "1414 Baraka +2,751", "1414 Nadim +1,989"]
}
