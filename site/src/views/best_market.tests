// The order to sail for the best market, from the desk to the journal, on the first game.
import test_tabs { BrowserTab, css }
import ../helpers/games { first_seed }
import ../helpers/player { fits_sideways, open_orders, sail_a_year, write }
import ../helpers/saves { saved_letter }

with test_tabs

// Turns Baraka's usual letter into the gold letter.
fn write_gold_letter(tab: BrowserTab) {
  write(tab, 2, [("order", "sail for where")])
  write(tab, 3, [("port", "any port")])
  tab.click("Strike out clause 4")
}

fn sail_and_read(tab: BrowserTab, captain: Str) -> List<Text> {
  sail_a_year(tab)
  tab.click("Read {captain}’s journal")
  tab.texts(css(".stays summary"))
}

fn title(tab: BrowserTab) -> Text { tab.texts(css(".chooser option:checked"))[0] }

fn calls(tab: BrowserTab) -> List<Text> {
  tab.texts(css(".stays h4, .stays header small")).chunks(2).map(it => it.join(", "))
}

test "the gold letter is rehearsed to Aden, and the journal says why the ship went there" {
  tab = open_orders(first_seed)
  write_gold_letter(tab)
  expect tab.value("Stake") == "900"
  expect tab.texts(css(".markets .dearest")).has("107")
  expect tab.has_text(css(".forecast"), "Aden, and home in December 1405")
  expect tab.attribute(css(".route path:first-child"), "data-to") == "aden"

  expect sail_and_read(tab, "Baraka")[..3] == [
    "Apr Bought 17 lots of gold, at about 52. −877 clause 1",
    "Apr Sailed for Aden, chosen as the dearest for gold, at 107 by my news. clause 2",
    "Jun Sold 17 lots of gold, at about 99. +1,683 clause 3",
  ]
  expect calls(tab) == ["Kilwa, April 1405", "Aden, June 1405", "Kilwa, December 1405"]
  expect title(tab) == "Baraka, 1405: +568"
}

test "each trial follows its own year's best market" {
  tab = open_orders(first_seed)
  for _ in 0..6 { sail_a_year(tab) }
  tab.click("Orders")
  write_gold_letter(tab)
  tab.click("Try it in past years")
  expect tab.value("Stake") == "900"
  expect tab.texts(css(".trials .year td")).chunks(5).map(cells => cells[..3].join(" ")) == [
    "1405 Aden +568",
    "1406 Hormuz +855",
    "1407 Aden +513",
    "1408 Aden +195",
    "1409 Mogadishu +498",
    "1410 Hormuz +390",
  ]
  expect tab.texts(css(".tally dd")) == ["6", "+503", "+195"]
  expect tab.texts(css(".tally li"))[1]
    == "At Kilwa, sail for where gold is dearest. followed in 6 of 6"
}

// Malacca's porcelain is cheaper still, but the wind wouldn't last from Aden.
test "abroad, the captain chooses among the ports that can be reached from there" {
  tab = open_orders(first_seed)
  write_gold_letter(tab)
  write(tab, 4, [("port", "any port"), ("order", "buy"), ("good", "porcelain"), ("amount", "70")])
  write(tab, 5, [("port", "Aden"), ("order", "sail for where")])
  write(tab, 5, [("good", "porcelain"), ("market", "cheapest")])
  expect sail_and_read(tab, "Baraka")[3..7] == [
    "Jun Sailed for Calicut, chosen as the cheapest for porcelain, at 61 by my news. clause 5",
    "Sep Bought 18 lots of porcelain, at about 68. −1,215 clause 4",
    "Sep Waited a month for the wind home. custom",
    "Oct Bought 7 lots of porcelain, at about 67. −467 clause 4",
  ]
  expect calls(tab).last() == "Kilwa, January 1406" and title(tab) == "Baraka, 1405: +1,529"
}

test "after a long wait, the wind leaves only one port to choose" {
  tab = open_orders(first_seed)
  write(tab, 2, [("order", "wait"), ("months", "5")])
  write(tab, 3, [("port", "Kilwa"), ("order", "sail for where")])
  write(tab, 4, [("port", "any port"), ("order", "sell"), ("good", "gold"), ("amount", "66")])
  expect sail_and_read(tab, "Baraka")[6]
    == "Sep Sailed for Mogadishu, chosen as the dearest for gold, at 70 by my news. clause 3"
  expect calls(tab).last() == "Kilwa, November 1405" and title(tab) == "Baraka, 1405: +264"
}

test "with no better port, the captain gives the reason and reads on" {
  tab = open_orders(first_seed)
  write(tab, 5, [
    ("port", "Kilwa"), ("order", "sail for where"), ("good", "gold"), ("market", "cheapest"),
  ])
  tab.focus(css(".clauses li:last-of-type button:not(.strike)"))
  for key in ["space", "up", "up", "up", "up", "space"] { tab.press(key) }
  expect not sail_and_read(tab, "Baraka").any(line => line.ends_with("clause 1"))

  tab.click(css(".deed", text: "Bought 17 lots of gold, at about 52."))
  expect tab.texts(css(".stays details[open] li"))[0]
    == "1 At Kilwa, sail for where gold is cheapest. No port was cheaper, of those that the wind allowed. Gold was 51 here, and by my news 68 at Malacca."
  expect calls(tab)[1] == "Cambay, July 1405" and title(tab) == "Baraka, 1405: +749"
}

test "Kilwa can be the best market, and reaching it ends the voyage" {
  tab = open_orders(first_seed)
  tab.click("Zuhura")
  write(tab, 5, [("condition", "if the wind blows"), ("condition wind", "home")])
  write(tab, 5, [("port", "Calicut"), ("order", "sail for where"), ("good", "porcelain")])
  expect sail_and_read(tab, "Zuhura")[4..] == [
    "Jul Waited a month for the wind home. custom",
    "Aug Waited a month for the wind home. custom",
    "Sep Waited a month for the wind home. custom",
    "Oct Sailed for Kilwa, chosen as the dearest for porcelain, at 120 by my news. clause 5",
    "Jan Sold 25 lots of porcelain, at about 119. +2,969 custom",
    "Jan Paid off the crew, and brought you the purse. custom",
  ]
  expect calls(tab).last() == "Kilwa, January 1406" and title(tab) == "Zuhura, 1405: +1,214"
}

const gold_letter: List<Text> = [
  "At Kilwa, buy gold at 66 or less.",
  "At Kilwa, sail for where gold is dearest.",
  "At any port, sell gold at 66 or more.",
]

test "the order is undone, saved, copied and sealed like any other" {
  tab = open_orders(first_seed)
  write_gold_letter(tab)
  tab.type("Clause 2 market", "cheapest")
  expect saved_letter(tab, :baraka)[1] == "At Kilwa, sail for where gold is cheapest."
  tab.click("Undo")
  expect tab.value("Clause 2 market") == "dearest"

  tab.reload()
  tab.click("Orders")
  expect ["order", "good", "market"].map(field => tab.value("Clause 2 {field}"))
    == ["sail_where", "gold", "dearest"]
  for button in ["Zuhura", "Copy from…", "Baraka’s letter"] { tab.click(button) }
  expect saved_letter(tab, :baraka) == gold_letter and saved_letter(tab, :zuhura) == gold_letter

  tab.click("Send the fleet")
  expect tab.texts(css("dialog li .hint")) == ["Aden", "Aden"]
  tab.click("Seal and sail")
  tab.click("Orders")
  expect tab.texts(css(".sealed li")) == gold_letter

  tab.reload()
  for button in ["Harbor", "Read Baraka’s journal"] { tab.click(button) }
  expect tab.texts(css(".verdicts .sentence")) == gold_letter
}

test "on a phone, the order can be written and read without scrolling sideways" {
  set_time_limit(120s)
  tab = open_orders(first_seed)
  tab.resize(390, 800)
  write_gold_letter(tab)
  write(tab, 4, [("port", "Mogadishu"), ("order", "sail for where")])
  write(tab, 4, [("good", "porcelain"), ("market", "cheapest")])
  tab.click("This rehearsal, step by step")
  expect fits_sideways(tab, ".letter")

  for button in ["Send the fleet", "Seal and sail", "Orders"] { tab.click(button) }
  expect fits_sideways(tab, ".sealed")

  // The last clause takes two lines, and stays beside its number.
  numeral = tab.bounding_box(css(".sealed li:last-child .numeral"))
  expect tab.bounding_box(css(".sealed li:last-child .sentence")).x >= numeral.x + numeral.width

  tab.reload()
  for button in ["Harbor", "Read Baraka’s journal"] { tab.click(button) }
  tab.click(css(".deed", text: "Sailed for Kilwa."))
  expect fits_sideways(tab, ".stays")
}

test "the help explains the order" {
  tab = open_orders(first_seed)
  tab.click("How to play")
  expect tab.has_text(
    css("dialog"),
    "“Sail for where gold is dearest” leaves the port to the captain",
  )
}
