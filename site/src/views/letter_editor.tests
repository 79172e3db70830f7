import test_tabs { BrowserTab, css, role }
import ../helpers/games { old_seed }
import ../helpers/player { copy_letter, enter, open_another_tab, open_orders, sail_a_year }
import ../helpers/saves { saved_letter }
import ../words/phrases

with test_tabs

fn start_blank() -> BrowserTab {
  tab = open_orders(old_seed)
  copy_letter(tab, "A blank sheet")
  tab
}

test "a whole voyage can be written by adding clauses, with limits from the old letters" {
  tab = start_blank()
  for _ in 0..4 { tab.click("Add a clause") }
  tab.type("Clause 4 good", "porcelain")

  // Gold is 59 at Kilwa and 87 at Calicut, where porcelain is 60. Each limit allows 15%.
  expect saved_letter(tab, :baraka) == [
    "At Kilwa, buy gold at 67 or less.",
    "At Kilwa, sail for Calicut.",
    "At Calicut, sell gold at 73 or more.",
    "At Calicut, buy porcelain at 69 or less.",
  ]
}

test "after a sailing for the best market, a new clause deals in that good wherever the ship lands" {
  tab = start_blank()
  tab.click("Add a clause")
  tab.type("Clause 1 order", "sail for where")

  // Gold is 81 on average, and each limit allows 15%.
  (market, next) =
    each(("dearest", "sell gold at 68 or more"), ("cheapest", "buy gold at 93 or less"))
  tab.type("Clause 1 market", market)
  tab.click("Add a clause")
  expect saved_letter(tab, :baraka)[1] == "At any port, {next}."
}

test "each field changes its own word of the clause" {
  tab = start_blank()
  tab.click("Add a clause")
  edits = [
    ("port", "any port", "At any port, buy gold at 67 or less."),
    ("amount", "70", "At any port, buy gold at 70 or less."),
    ("order", "sell", "At any port, sell gold at 68 or more."),
    ("amount", "75", "At any port, sell gold at 75 or more."),
    ("order", "wait", "At any port, wait up to 1 month."),
    ("months", "3", "At any port, wait up to 3 months."),
    ("order", "sail for", "At any port, sail for Calicut."),
    ("place", "Aden", "At any port, sail for Aden."),
    ("order", "sail for where", "At any port, sail for where gold is dearest."),
    ("market", "cheapest", "At any port, sail for where gold is cheapest."),
    ("good", "cloth", "At any port, sail for where cloth is cheapest."),
  ]

  for (field, typed, clause) in edits {
    enter(tab, "Clause 1 {field}", typed)
    expect saved_letter(tab, :baraka) == [clause]
  }
}

test "every kind of condition can be written" {
  tab = open_orders(old_seed)
  conditions: List<(Str, List<(Str, Str)>, Str)> = [
    (
      "if the price of",
      [("good", "cloth"), ("side", "above"), ("amount", "9")],
      "if the price of cloth is above 9",
    ),
    (
      "if you carry",
      [("side", "below"), ("amount", "8"), ("good", "cloth")],
      "if you carry below 8 lots of cloth",
    ),
    ("if your purse holds", [("amount", "70"), ("side", "below")], "if your purse holds below 70"),
    ("if the wind blows", [("wind", "home")], "if the wind blows home"),
    ("if you hear of pirates off", [("place", "Aden")], "if you hear of pirates off Aden"),
    (
      "if the news from",
      [("place", "Aden"), ("good", "cloth"), ("side", "below"), ("amount", "30")],
      "if the news from Aden puts cloth below 30",
    ),
  ]

  for (kind, fields, words) in conditions {
    tab.type("Clause 2 condition", kind)
    for (field, typed) in fields { enter(tab, "Clause 2 condition {field}", typed) }
    expect saved_letter(tab, :baraka)[1] == "At Kilwa, {words}, sail for Cambay."
  }
}

test "a limit that isn't a whole number is refused" {
  tab = open_orders(old_seed)
  enter(tab, "Clause 1 amount", "61")
  for typed in ["", "lots", "-3", "100000"] {
    enter(tab, "Clause 1 amount", typed)
    expect tab.value("Clause 1 amount") == "61"
  }
}

test "clauses can be moved and struck out, and each change undone" {
  tab = open_orders(old_seed)
  expect tab.is_disabled("Undo")
  tab.focus(css(".clauses li:first-of-type button:not(.strike)"))
  for key in ["space", "down", "space"] { tab.press(key) }
  tab.click("Strike out clause 3")
  expect saved_letter(tab, :baraka) == [
    "At Kilwa, sail for Cambay.",
    "At Kilwa, buy gold at 66 or less.",
    "At Cambay, buy cloth at 26 or less.",
  ]

  for _ in 0..2 { tab.click("Undo") }
  expect tab.is_disabled("Undo") and tab.value("Clause 1 order") == "buy"
  expect saved_letter(tab, :baraka).size == 4
}

test "a letter can be copied from another captain, and Undo doesn't cross between them" {
  tab = open_orders(old_seed)
  enter(tab, "Clause 1 amount", "61")
  tab.click("Zuhura")
  expect tab.is_disabled("Undo") and tab.value("Clause 1 amount") == "66"
  copy_letter(tab, "Baraka’s letter")
  expect saved_letter(tab, :zuhura) == saved_letter(tab, :baraka)
}

test "Undo can't erase what was written in another tab" {
  (first, second) = (open_orders(old_seed), open_another_tab())
  second.click("Orders")
  enter(first, "Clause 1 amount", "61")
  enter(second, "Clause 4 amount", "21")
  expect first.is_disabled("Undo")
  expect first.value("Clause 1 amount") == "61" and first.value("Clause 4 amount") == "21"
}

test "a letter that was copied over can still be had back after a look at the news" {
  tab = open_orders(old_seed)
  enter(tab, "Clause 1 amount", "61")
  written = saved_letter(tab, :baraka)
  copy_letter(tab, "The long run to Malacca")
  tab.click(role(:tab, "News"))
  tab.click("Orders")
  expect not tab.is_disabled("Undo")
  tab.click("Undo")
  expect saved_letter(tab, :baraka) == written
}

type Errand = harbor | journals | news | ledger | other_letter | new_ship | voyage

fn run_errand(tab: BrowserTab, errand: Errand) {
  match errand {
    :harbor | :journals | :news | :ledger => tab.click(role(:tab, phrases.capitalized(errand.name)))
    :other_letter => for button in ["Zuhura", "Add a clause"] { tab.click(button) }
    :new_ship => for button in ["Kanji", "Buy the ship for 1,200 dinars"] { tab.click(button) }
    :voyage => sail_a_year(tab)
  }

  tab.click("Orders")
  tab.click("Baraka")
}

test "every version of a letter can be had back, wherever the player has been since" {
  tab = open_orders(old_seed)
  enter(tab, "Clause 1 amount", "61")
  var versions = List<List<Text>>()
  changes: List<List<Str>> = [
    ["Add a clause"],
    ["Strike out clause 3"],
    ["Copy from…", "Zuhura’s letter"],
  ]
  for buttons in changes {
    versions.push(saved_letter(tab, :baraka))
    for button in buttons { tab.click(button) }
  }

  run_errand(tab, each(Errand.all))
  other_letter = saved_letter(tab, :zuhura)
  for version in reverse versions {
    tab.click("Undo")
    expect saved_letter(tab, :baraka) == version and saved_letter(tab, :zuhura) == other_letter
  }
}

test "Undo doesn't reach back into the last game" {
  tab = start_blank()
  for button in ["Start again", "Replay the same years", "Orders"] { tab.click(button) }
  expect tab.is_disabled("Undo")
}
