import test_tabs { BrowserTab, css, role }
import ./helpers/games { old_seed }
import ./helpers/player { enter, open_game, open_orders, sail_a_year }
import ./helpers/saves { saved_letter, saved_text }

test "the chart shows the date, the wind and the news of each port" with test_tabs {
  tab = open_game(old_seed)
  expect tab.texts(css(".chart .date, .chart .wind")) == ["April 1405", "The kusi blows north"]
  expect tab.texts(css(".chart .name"))[..3] == ["Kilwa", "Mogadishu", "Aden"]
  expect tab.texts(css(".chart .happening")) == ["New coinage", "Treasure fleet", "Pilgrims"]
  expect tab.texts(css(".chart .months")) == ["1", "1", "2", "2", "2", "1", "1", "1", "2"]
}

test "the table and the letters give the same old prices" with test_tabs {
  tab = open_game(old_seed)
  expect tab.texts(css(".markets td"))[12..18]
    == ["Aden", "2 months", "3 months old", "32", "81", "53"]
  expect tab.texts(css(".markets .cheapest")) == ["59", "53", "18"]
  expect tab.texts(css(".markets .dearest")) == ["115", "95", "64"]
  tab.click(role(:tab, "News"))
  expect tab.has_text(css("[data-port=aden]"), "Cloth is 32 here, gold 81 and porcelain 53.")
  expect tab.texts(css("[data-port=aden] small")) == ["January 1405 · 3 months old"]
}

test "the rules can be opened and closed" with test_tabs {
  tab = open_game(old_seed)
  tab.click("How to play")
  expect tab.has_text(css("dialog"), "A captain follows the first clause that applies")
  tab.click("Close")
  expect tab.count(css("dialog")) == 0
}

test "every tab fits a phone, and the table of prices fits any window" with test_tabs {
  tab = open_game(old_seed)
  tab.resize(375, 760)
  sail_a_year(tab)
  for name in ["Harbor", "Orders", "Journals", "News", "Ledger"] {
    tab.click(role(:tab, name))
    expect not tab.overflows_horizontally(css("html"))
  }

  for width in [375, 600, 960, 1100, 1250] {
    tab.resize(width, 760)
    expect not tab.overflows_horizontally(css(".markets"))
  }
}

test "random clicks never break the page" with test_tabs {
  set_time_limit(120s)
  tab = open_game(old_seed)
  tab.set_frame_rate(4)
  sail_a_year(tab)
  tab.run_random_steps(80)
}

const stake_rule = "Enter a whole number of dinars, 0 or more."
const amount_rule = "Enter a whole number from 0 to 99,999."
const wait_rule = "Enter from 1 to 12 months."

// Clause 5 is a wait.
fn open_letter_with_wait() -> BrowserTab {
  tab = open_orders(old_seed)
  tab.click("Add a clause")
  tab.type("Clause 5 order", "wait")
  tab
}

test "a refused number is told what its field allows, and nothing is saved" with test_tabs {
  refusals: List<(Str, List<Str>, Str)> = [
    ("Stake", ["abc", "-5", "900.5"], stake_rule),
    ("Clause 1 amount", ["66.5", "100000"], amount_rule),
    ("Clause 5 months", ["0", "13"], wait_rule),
  ]

  tab = open_letter_with_wait()
  saved = saved_text(tab)
  for (field, entries, rule) in refusals {
    before = tab.value(field)
    for typed in entries {
      enter(tab, field, typed)
      expect tab.texts(role(:alert)) == ["{field}: {rule} Dismiss"]
      expect tab.value(field) == before and saved_text(tab) == saved
      tab.click("Dismiss")
    }
  }
}

test "a stake can have a comma, and a field's own limits are allowed" with test_tabs {
  tab = open_letter_with_wait()
  enter(tab, "Stake", "1,500")
  enter(tab, "Clause 1 amount", "99,999")
  enter(tab, "Clause 3 amount", "0")
  enter(tab, "Clause 5 months", "12")
  expect tab.count(role(:alert)) == 0 and tab.texts(css(".fleet small"))[0] == "1,500 dinars"
  expect saved_letter(tab, :baraka) == [
    "At Kilwa, buy gold at 99999 or less.",
    "At Kilwa, sail for Cambay.",
    "At Cambay, sell gold at 0 or more.",
    "At Cambay, buy cloth at 26 or less.",
    "At Cambay, wait up to 12 months.",
  ]
}

test "every field that takes typing can say what it allows" with test_tabs {
  tab = open_letter_with_wait()
  conditions = ["if the price of", "if you carry", "if your purse holds", "if the news from"]
  for position, condition in conditions { tab.type("Clause {position + 1} condition", condition) }

  typed_in = `input:not([type="range"])`
  fields = tab.count(css(typed_in))
  tab.focus("Stake slider")
  while not tab.is_focused("Add a clause") {
    if tab.count(css("{typed_in}:focus")) == 1 { tab.type(css(":focus"), "many") }
    tab.press("tab")
  }

  told = tab.texts(role(:alert))
  expect fields == 9 and told.size == fields
  expect told.all(text => [stake_rule, amount_rule, wait_rule].any(rule => text.contains(rule)))
}

test "a refusal keeps its words wherever the player goes next, even in a dialog" with test_tabs {
  tab = open_orders(old_seed)
  tab.type("Stake", "abc")
  if each(false, true) { tab.press("enter") }
  tab.click(each("Zuhura", "Ledger", "Send the fleet", "How to play", "Start again"))
  expect tab.texts(role(:alert)) == ["Stake: {stake_rule} Dismiss"]
  tab.press("escape")
  tab.click("Dismiss")
  expect tab.count(role(:alert)) == 0
}
