import test_tabs { BrowserTab, css, wait }
import ../chart/courses
import ../helpers/games { first_seed, old_seed }
import ../helpers/player { copy_letter, enter, open_game, open_orders, sail_a_year, write }

with test_tabs

fn read_zuhuras_journal() -> BrowserTab {
  tab = open_game(old_seed)
  tab.set_frame_rate(10)
  sail_a_year(tab)
  tab.click("Read Zuhura’s journal")
  tab
}

test "there's no journal before a ship is home" {
  tab = open_game(old_seed)
  tab.click("Journals")
  expect tab.has_text(css(".desk"), "No ship has come home yet.")
}

test "a journal lists every choice, and its coins add up to the purse that's divided" {
  tab = read_zuhuras_journal()
  expect tab.texts(css(".stays h4")) == ["Kilwa", "Calicut", "Kilwa"]
  expect tab.texts(css(".deed")) == [
    "Bought 17 lots of gold, at about 61.",
    "Sailed for Calicut.",
    "Sold 17 lots of gold, at about 82.",
    "Bought 21 lots of porcelain, at about 69.",
    "Waited a month for the wind home.",
    "Waited a month for the wind home.",
    "Waited a month for the wind home.",
    "Sailed for Kilwa.",
    "Sold 21 lots of porcelain, at about 118.",
    "Paid off the crew, and brought you the purse.",
  ]

  expect tab.texts(css(".source"))[..5]
    == ["clause 1", "clause 2", "clause 3", "clause 4", "custom"]
  expect tab.texts(css(".coins")) == ["−1,039", "+1,402", "−1,441", "+2,473"]
  expect tab.texts(css(".verdict"))
    == ["bought 17 lots", "sailed", "sold 17 lots", "bought 21 lots"]

  // Nine months' wages at 8 leave 1,323, of which the shares are 16, 6 and 2 parts in 24.
  expect tab.has_text(
    css(".reckoning"),
    "home in 9 months with 2,495. After wages, the profit is 1,323.",
  )
  expect tab.texts(css(".payments > div")) == [
    "Wages 72",
    "Your stake back 1,100",
    "Your share 882",
    "Zuhura 330",
    "The crew 110",
    "Alms 1",
  ]
}

test "a line opens to say why the clauses above were passed over" {
  tab = read_zuhuras_journal()
  tab.click(css(".deed", text: "Sailed for Calicut."))
  expect tab.texts(css("details[open] li")) == [
    "1 At Kilwa, buy gold at 66 or less. I had only 61 dinars.",
    "2 At Kilwa, sail for Calicut.",
  ]
}

test "the chart follows the journal, and can show what the captain knew in a port" {
  tab = read_zuhuras_journal()
  expect tab.attribute(css(".route path:first-child"), "data-to") == "calicut"
  tab.click(css(".stays > li:nth-of-type(2) button"))
  wait(3s)
  expect tab.is_visible("As known at Calicut in July 1405")
  expect tab.texts(css(".markets td"))[30..36] == ["Calicut", "here", "today", "31", "85", "65"]
  expect tab.attribute(css(".vessel"), "transform")
    == "translate({courses.position(:calicut).text()}) scale(1 1)"

  tab.type("Journal", "Baraka, 1405: +636")
  expect tab.is_visible("As known at Kilwa in April 1406")
  expect tab.attribute(css(".route path:first-child"), "data-to") == "cambay"
}

test "a journal keeps the letter that was sent, and explains a loss" {
  tab = open_orders(old_seed)
  enter(tab, "Clause 1 amount", "10")
  enter(tab, "Clause 4 amount", "10")
  sail_a_year(tab)
  tab.click("Read Baraka’s journal")
  tab.click("Write to Baraka")
  enter(tab, "Clause 1 amount", "70")
  tab.click("Journals")

  expect tab.texts(css(".verdicts .sentence"))[0] == "At Kilwa, buy gold at 10 or less."
  expect tab.texts(css(".verdict"))[0] == "Gold cost 59, above your 10."
  expect tab.has_text(css(".reckoning"), "The loss of 54 is yours alone.")
  expect tab.texts(css(".payments dd")) == ["54", "846", "0", "0", "0", "0"]
}

test "a clause that would sell the cargo at home says why it didn't, before and after the voyage" {
  too_late = "We were home by then, where the letter has no more force."
  tab = open_orders(old_seed)
  tab.click("Add a clause")
  tab.type("Clause 5 port", "Kilwa")
  tab.type("Clause 5 order", "sell")
  tab.type("Clause 5 good", "cloth")
  enter(tab, "Clause 5 amount", "60")
  expect tab.texts(css(".verdict"))[4] == too_late

  sail_a_year(tab)
  tab.click("Read Baraka’s journal")
  expect tab.texts(css(".verdicts .sentence"))[4] == "At Kilwa, sell cloth at 60 or more."
  expect tab.texts(css(".deed")).has("Sold 30 lots of cloth, at about 44.")
  expect tab.texts(css(".verdict"))[4] == too_late
}

// Ends Baraka's usual letter with "At Cambay, if you carry…".
fn open_postscript(carrying: (Str, Str, Str), order: (Str, Str, Str)) -> BrowserTab {
  tab = open_orders(first_seed)
  write(tab, 5, [("port", "Cambay"), ("order", order.0), ("good", order.1), ("amount", order.2)])
  write(tab, 5, [
    ("condition", "if you carry"),
    ("condition good", carrying.2),
    ("condition side", carrying.0),
    ("condition amount", carrying.1),
  ])
  tab
}

test "a clause that only applied between two lots is told which clause came first" {
  tab = open_postscript(("below", "5", "gold"), ("sell", "gold", "50"))
  expect tab.texts(css(".verdict"))[4] == "Clause 3 came first."
  sail_a_year(tab)
  tab.click("Read Baraka’s journal")
  expect tab.texts(css(".verdicts .sentence"))[4]
    == "At Cambay, if you carry below 5 lots of gold, sell gold at 50 or more."
  expect tab.texts(css(".verdict"))[4] == "Clause 3 came first."
}

test "a condition that was true at no reading is still blamed" {
  tab = open_postscript(("above", "20", "gold"), ("sell", "gold", "50"))
  expect tab.texts(css(".verdict"))[4] == "I carried 17 lots of gold."
}

test "a full hold isn't blamed for a clause that applied while it was being filled" {
  tab = open_postscript(("above", "14", "cloth"), ("buy", "porcelain", "100"))
  expect tab.texts(css(".verdict"))[4] == "Clause 4 came first."
  expect tab.texts(css(".forecast .gain")) == ["+739"]
}

fn read_barakas_first_journal() -> BrowserTab {
  tab = open_game(first_seed)
  tab.set_frame_rate(10)
  sail_a_year(tab)
  tab.click("Read Baraka’s journal")
  tab
}

test "a line that went by custom passes over every clause" {
  tab = read_barakas_first_journal()
  tab.click(css(".deed", text: "Sailed for Kilwa."))
  expect tab.texts(css("details[open] li")) == [
    "1 At Kilwa, buy gold at 66 or less. It was for another port.",
    "2 At Kilwa, sail for Cambay. It was for another port.",
    "3 At Cambay, sell gold at 66 or more. I had no gold.",
    "4 At Cambay, buy cloth at 26 or less. The hold was full.",
    "No clause applied, so I went by custom.",
  ]
}

test "the last line of a journal reads no clause" {
  tab = read_barakas_first_journal()
  tab.click(css(".stays > li:last-child details:last-of-type summary"))
  expect tab.texts(css("details[open] p")) == [
    "Cloth was 34, gold 57 and porcelain 115. I had 1,959 dinars.",
    "We were home, where the letter has no more force.",
  ]
  expect tab.count(css("details[open] li")) == 0
}

test "the chart goes back to today after showing what the captain knew" {
  tab = read_barakas_first_journal()
  tab.click(css(".stays > li:nth-of-type(2) button", text: "What I knew here"))
  expect tab.is_visible("As known at Cambay in July 1405")
  tab.click("Back to today")
  expect tab.is_visible("As known at Kilwa in April 1406")
}

test "the margin counts a clause's sailings, before and after the voyage" {
  tab = open_orders(first_seed)
  copy_letter(tab, "A blank sheet")
  for at, (from, to) in [("Kilwa", "Cambay"), ("Cambay", "Hormuz"), ("Hormuz", "Cambay")] {
    write(tab, at + 1, [("port", from), ("order", "sail for"), ("place", to)])
  }

  notes: List<Text> = ["sailed", "sailed 8 times", "sailed 7 times"]
  expect tab.texts(css(".verdict")) == notes
  expect tab.has_text(css(".forecast"), "and home in January 1407")
  expect tab.texts(css(".forecast .gain")) == ["−126"]

  for _ in 0..2 { sail_a_year(tab) }
  tab.click("Read Baraka’s journal")
  expect tab.texts(css(".verdict")) == notes
  expect tab.has_text(css(".reckoning"), "The loss of 126 is yours alone.")
}
