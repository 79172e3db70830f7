import test_tabs { BrowserTab, css }
import ../helpers/games { old_seed }
import ../helpers/player { enter, open_orders, open_save, sail_a_year }
import ../helpers/saves { save_of }
import ../rules/clauses { Clause, Order }
import ../rules/game { Chronicle, Move, replay }
import ../rules/voyage { Commission }

with test_tabs

fn read_barakas_journal(tab: BrowserTab) {
  sail_a_year(tab)
  tab.click("Read Baraka’s journal")
}

// Baraka's whole letter is "At Kilwa, sail for Cambay", so he's owed 9 months' wages at 6.
fn send_empty(stake: Str) -> BrowserTab {
  tab = open_orders(old_seed)
  for clause in [4, 3, 1] { tab.click("Strike out clause {clause}") }
  enter(tab, "Stake", stake)
  tab
}

test "a crew's unpaid wages are warned of twice, and told in the reckoning and the journal" {
  warning = "The crew would go 53 dinars short of its wages."
  tab = open_orders(old_seed)
  enter(tab, "Stake", "1")
  expect tab.texts(css(".desk .caution")).has(warning)
  tab.click("Send the fleet")
  expect tab.texts(css("dialog .caution")).has(warning)
  tab.click("Not yet")

  read_barakas_journal(tab)
  expect tab.texts(css(".reckoning p")) == [
    "Sent with 1 dinar, and home in 9 months with 1. The house lost 1, and the crew went 53 short of its wages.",
  ]
  expect tab.texts(css(".payments > div"))[0] == "Wages 1"
  expect tab.texts(css(".deed")).last()
    == "Gave the crew what there was, and left it 53 dinars short."
}

test "wages that are short by one dinar are short" {
  tab = send_empty("53")
  expect tab.texts(css(".caution")).has("The crew would go 1 dinar short of its wages.")
  read_barakas_journal(tab)
  expect tab.has_text(
    css(".reckoning"),
    "The house lost 53, and the crew went 1 short of its wages.",
  )
}

test "a purse that just covers the wages is the house's loss alone" {
  tab = send_empty("54")
  expect not tab.has_text(css(".desk"), "short")
  read_barakas_journal(tab)
  expect not tab.has_text(css(".desk"), "short")
  expect tab.has_text(css(".reckoning"), "The loss of 54 is yours alone.")
  expect tab.texts(css(".deed")).last() == "Paid off the crew, and brought you the purse."
}

test "the help says who bears short wages" {
  tab = open_orders(old_seed)
  tab.click("How to play")
  expect tab.has_text(css("dialog"), "the crew takes what there is and goes short of the rest")
}

test "every journal owns up to just what its crew wasn't paid, even if the ship never left" {
  order = each(Order.sail(:mogadishu), Order.wait(5))
  letter = [Clause { port: :kilwa, order }]
  sent = [
    Commission { captain: :baraka, stake: each(0, 29, 300), letter },
    Commission { captain: :zuhura, stake: 40, letter },
  ]

  chronicle = Chronicle { seed: old_seed, moves: [Move.sail(sent)] }
  tab = open_save(save_of(chronicle))
  for venture in replay(chronicle).house.ventures {
    Commission { captain, stake, .. } = venture.commission
    end = venture.homecoming?.voyage.situation else panic("the ship isn't home")
    unpaid = captain.wages * end.month() - end.purse
    tab.click("Harbor")
    tab.click("Read {captain.label}’s journal")
    expect tab.has_text(css(".desk"), "Paid off") == (unpaid <= 0)
    expect tab.has_text(css(".desk"), "yours alone") == (unpaid <= 0)
    expect tab.has_text(css(".reckoning"), "lost {stake}, and the crew went {unpaid} short")
      == (unpaid > 0)
  }
}
