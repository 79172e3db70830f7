import test_tabs { css }
import ../helpers/games { old_seed }
import ../helpers/player { open_orders }

with test_tabs

test "raising one stake takes from the other, and stakes last through a reload" {
  tab = open_orders(old_seed)
  expect tab.texts(css(".fleet small"))[..3] == ["900 dinars", "1,100 dinars", "ship for 1,200"]
  tab.type("Stake slider", "1500")
  expect tab.texts(css(".fleet small"))[..2] == ["1,500 dinars", "500 dinars"]

  tab.click("Zuhura")
  tab.type("Stake", "0")
  tab.press("enter")
  tab.reload()
  tab.click("Orders")
  expect tab.texts(css(".fleet small"))[..2] == ["1,500 dinars", "stays in port"]
  expect tab.is_visible("500 dinars kept back")

  tab.click("Stake it all")
  expect tab.texts(css(".fleet small"))[..2] == ["857 dinars", "1,143 dinars"]
}

test "a stake is cut down to what the strongbox has, and a negative one is refused" {
  tab = open_orders(old_seed)
  tab.type("Stake", "50000")
  tab.press("enter")
  expect tab.value("Stake") == "2000"

  tab.type("Stake", "-5")
  tab.press("tab")
  expect tab.value("Stake") == "2000" and tab.texts(css(".fleet small"))[0] == "2,000 dinars"
}

test "buying a ship leaves less to stake, and a dear one can't be bought" {
  tab = open_orders(old_seed)
  tab.click("Kanji")
  tab.click("Buy the ship for 1,200 dinars")
  tab.click("Stake it all")
  expect tab.texts(css(".fleet small"))[..3] == ["218 dinars", "291 dinars", "291 dinars"]

  tab.click("Ramisht")
  expect tab.is_disabled("Buy the ship for 2,500 dinars")
  expect tab.is_visible("You need 1,700 dinars more.")
}

test "the terms on the page are those that the profit is divided by" {
  tab = open_orders(old_seed)
  tab.click("Ramisht")
  expect tab.texts(css(".agreement")) == [
    "Holds 60 lots. Wages are 12 a month. Of 24 shares of profit, you take 15, Ramisht 7 and the crew 2.",
  ]
}
