// The trials on the page. The figures are those of the first game, unless a test opens another.
import test_tabs { BrowserTab, css, role }
import ../helpers/games { before_tenth_sailing, first_seed, usual_years }
import ../helpers/letters { lingering_letter }
import ../helpers/player {
  copy_letter, enter, fits_sideways, house_figures, open_save, sail_a_year,
}
import ../helpers/saves { save_of, saved_text }
import ../rules/game { Chronicle, Move }
import ../rules/models { Model }

with test_tabs

const offer = "Try it in past years"

fn open_orders_after(moves: List<Move>) -> BrowserTab {
  tab = open_save(save_of(Chronicle { seed: first_seed, moves }))
  tab.click("Orders")
  tab
}

fn open_trials(years: Int) -> BrowserTab {
  tab = open_orders_after(usual_years(years).moves)
  tab.click(offer)
  tab
}

fn rows(tab: BrowserTab) -> List<Text> {
  tab.texts(css(".trials .year td")).chunks(5).map(cells => cells.join(" | "))
}

fn gains(tab: BrowserTab) -> List<Text> { tab.texts(css(".trials .year td:nth-child(3)")) }

// Makes the usual letter do as `lingering_letter` does, with its sailing as clause 5.
fn write_wait_at_kilwa(tab: BrowserTab) {
  tab.type("Clause 2 order", "wait")
  enter(tab, "Clause 2 months", "12")
  tab.click("Add a clause")
  tab.type("Clause 5 port", "Kilwa")
  tab.type("Clause 5 order", "sail for")
  tab.type("Clause 5 place", "Cambay")
}

test "each past year has a row, which follows the letter while the real voyage stays" {
  tab = open_trials(6)
  expect rows(tab) == [
    "1405 | Cambay | +749 | 900 | +749",
    "1406 | Cambay | +634 | 900 | +634",
    "1407 | Cambay | +473 | 900 | +473",
    "1408 | Cambay | +432 | 900 | +432",
    "1409 | Cambay | +597 | 900 | +597",
    "1410 | Cambay | +504 | 900 | +504",
  ]

  enter(tab, "Clause 4 amount", "19")
  expect rows(tab) == [
    "1405 | Cambay | +776 | 900 | +749",
    "1406 | Cambay | +601 | 900 | +634",
    "1407 | Cambay | +473 | 900 | +473",
    "1408 | Cambay | −33 | 900 | +432",
    "1409 | Cambay | +226 | 900 | +597",
    "1410 | Cambay | +420 | 900 | +504",
  ]

  tab.click(offer)
  expect rows(tab) == []
}

test "the rows follow the stake, which can be more than the house then had" {
  tab = open_trials(6)
  copy_letter(tab, "Zuhura’s letter")
  enter(tab, "Stake", "2000")
  expect gains(tab) == ["+1,721", "+1,981", "+1,543", "+1,236", "+1,609", "+305"]
  expect rows(tab)[0] == "1405 | Calicut | +1,721 | 900 | +749"
}

fn open_kanjis_trials() -> BrowserTab {
  tab = open_trials(2)
  tab.click("Kanji")
  tab.click("Buy the ship for 1,200 dinars")
  tab
}

test "a new captain's trial is unfinished until the news comes" {
  tab = open_kanjis_trials()
  expect tab.value("Stake") == "1200"
  expect rows(tab) == [
    "1405 | Calicut → Malacca | +1,231 | — | —",
    "1406 | Calicut Your news doesn’t reach far enough. | Unfinished | — | —",
  ]

  sail_a_year(tab)
  tab.click("Orders")
  expect gains(tab) == ["+1,231", "+1,251", "+114"]
  expect rows(tab)[2] == "1407 | Calicut → Malacca | +114 | 1,200 | +114"
}

test "a ship that would only leave today has called nowhere" {
  tab = open_trials(2)
  write_wait_at_kilwa(tab)
  expect rows(tab) == [
    "1405 | Cambay | +696 | 900 | +749",
    "1406 | Your news doesn’t reach far enough. | Unfinished | 900 | +634",
  ]
}

test "a year in which the captain was away says so" {
  baraka = Commission { captain: :baraka, stake: 900, letter: lingering_letter() }
  zuhura = Commission { captain: :zuhura, stake: 1100, letter: Model.calicut_porcelain.letter() }
  tab = open_orders_after([:sail([baraka, zuhura]), :sail([Commission { ..zuhura, stake: 1200 }])])
  tab.click(offer)
  write_wait_at_kilwa(tab)
  away = "1406 | Baraka was away. | — | — | —"
  expect rows(tab) == ["1405 | Cambay | +696 | 900 | +696", away]
  expect tab.is_visible("Trial of 1405") and not tab.is_visible("Trial of 1406")

  copy_letter(tab, "Gold to Cambay, cloth home")
  expect rows(tab) == ["1405 | Cambay | +749 | 900 | +696", away]
}

test "the first year has no past years" {
  tab = open_trials(0)
  expect tab.is_visible("There are no past years yet.") and rows(tab) == []
}

test "only a captain who is about to sail has trials, and they stay open past one who isn't" {
  baraka = Commission { captain: :baraka, stake: 900, letter: lingering_letter() }
  tab = open_orders_after([:sail([baraka])])
  expect not tab.is_visible(offer)
  tab.click("Zuhura")
  tab.click(offer)
  shown = rows(tab)
  expect shown.size == 1

  for other in ["Baraka", "Nadim"] {
    tab.click(other)
    expect tab.count(css(".trials")) == 0
  }

  tab.click("Zuhura")
  expect rows(tab) == shown
  enter(tab, "Stake", "0")
  expect tab.count(css(".trials")) == 0
}

// The number that finished, the average and the worst.
fn tally_figures(tab: BrowserTab) -> List<Text> { tab.texts(css(".tally dd")) }

fn followed(tab: BrowserTab) -> List<Text> {
  tab.texts(css(".tally .verdict")).map(text => text.replace("followed in ", ""))
}

test "the tally follows the letter and the stake" {
  tab = open_trials(6)
  expect tab.texts(css(".tally dl > div"))
    == ["Trials finished 6", "Average gain +564", "Worst gain +432"]
  expect followed(tab) == ["6 of 6", "6 of 6", "6 of 6", "6 of 6"]

  enter(tab, "Clause 4 amount", "19")
  expect tally_figures(tab) == ["6", "+410", "−33"]
  expect followed(tab) == ["6 of 6", "6 of 6", "6 of 6", "4 of 6"]
  expect tab.texts(css(".tally li"))[3] == "At Cambay, buy cloth at 19 or less. followed in 4 of 6"

  copy_letter(tab, "Zuhura’s letter")
  enter(tab, "Stake", "2000")
  expect tally_figures(tab) == ["6", "+1,399", "+305"]

  copy_letter(tab, "A blank sheet")
  expect tally_figures(tab) == ["6", "+0", "+0"] and followed(tab) == []
}

test "the tally leaves out a trial until it has finished" {
  tab = open_kanjis_trials()
  expect tally_figures(tab) == ["1", "+1,231", "+1,231"]
  sail_a_year(tab)
  tab.click("Orders")
  expect tally_figures(tab) == ["3", "+865", "+114"] and followed(tab)[2] == "2 of 3"
}

test "if no trial finished, that's said in place of the tally" {
  tab = open_trials(1)
  expect not tab.is_visible("No trial finished.") and tally_figures(tab).size == 3
  write_wait_at_kilwa(tab)
  expect gains(tab) == ["Unfinished"]
  expect tab.is_visible("No trial finished.") and tab.count(css(".tally")) == 0
}

// Opens every line of the journal that's in `place`, and gives all that it and its reckoning say.
fn read_in_full(tab: BrowserTab, place: Str) -> List<Text> {
  for stay in 1..=tab.count(css("{place} .stays > li")) {
    lines = "{place} .stays > li:nth-of-type({stay}) details"
    for line in 1..=tab.count(css(lines)) { tab.click(css("{lines}:nth-of-type({line}) summary")) }
  }

  parts = [".reckoning", ".stays h4", ".stays header small", ".mishap", ".stays details"]
  parts.flat_map(part => tab.texts(css("{place} {part}")))
}

test "a trial of the real letter has the real journal, but says that it never happened" {
  tab = open_trials(6)
  expect tab.count(css(".trials .stays")) == 0
  tab.click("Trial of 1410")
  expect tab.texts(css(".caveat"))
    == ["This voyage never happened. It’s how this letter would have gone from April 1410."]
  tried = read_in_full(tab, ".trials")
  expect tried.has("Pirates took 3 lots of gold and 6 dinars.")
  expect tried.any(text => text.contains("It was for another port."))

  tab.click("Trial of 1410")
  expect tab.count(css(".trials .stays")) == 0

  tab.click("Journals")
  tab.type("Journal", "Baraka, 1410: +504")
  expect read_in_full(tab, ".desk") == tried
}

fn all_that_is_kept(tab: BrowserTab) -> List<Text> {
  var kept = house_figures(tab) + [saved_text(tab)]
  for name in ["Journals", "News", "Ledger", "Orders"] {
    tab.click(role(:tab, name))
    if name != "Orders" { kept.push(tab.screen()) }
  }

  kept
}

test "an open journal follows the letter, and reading trials changes nothing" {
  tab = open_trials(6)
  tab.click("Trial of 1410")
  copy_letter(tab, "Zuhura’s letter")
  enter(tab, "Stake", "2000")
  told = read_in_full(tab, ".trials").join(" ")
  expect told.contains("Porcelain cost") and told.contains("above your 76.")
  expect not told.contains("lots of porcelain") and told.contains("Sent with 2,000 dinars")

  tab.reload()
  before = all_that_is_kept(tab)
  expect rows(tab) == []
  tab.click(offer)
  for year in 1405..=1410 { tab.click("Trial of {year}") }
  expect tab.count(css(".trials .reckoning")) == 6
  expect all_that_is_kept(tab) == before
}

test "an unfinished journal ends with its last sailing, and has no reckoning" {
  tab = open_kanjis_trials()
  tab.click("Trial of 1406")
  expect tab.texts(css(".trials .stays header")) == ["Kilwa April 1406", "Calicut July 1406"]
  expect tab.texts(css(".trials summary")).last() == "Jul Sailed for Malacca. clause 5"
  expect tab.count(css(".trials .reckoning")) == 0
  expect tab.has_text(css(".trials .journal"), "This voyage never happened.")
  expect tab.has_text(css(".trials .journal"), "Your news doesn’t reach far enough")
}

test "nothing tells of the storm that this year's fleet will meet" {
  storm = "In a storm"
  tab = open_trials(2)
  write_wait_at_kilwa(tab)
  tab.click("Trial of 1405")
  tab.click("Trial of 1406")
  expect tab.texts(css(".trials summary")).last() == "Apr Sailed for Cambay. clause 5"
  expect not tab.has_text(css("body"), storm)

  copy_letter(tab, "Gold to Cambay, cloth home")
  sail_a_year(tab)
  tab.click("Read Baraka’s journal")
  expect tab.has_text(css("body"), storm)
}

test "on a phone, the rows and a journal fit, and the green strip never covers them" {
  set_time_limit(120s)
  tab = open_trials(6)
  tab.resize(390, 800)
  enter(tab, "Clause 4 amount", "19")
  tab.click("Trial of 1410")
  tab.click(css(".trials .deed", text: "Sailed for Kilwa."))
  expect fits_sideways(tab, ".trials .account")

  tab.scroll_by(css(".page"), 0.0, -9000.0)
  for _ in 0..tab.bounding_box(css(".page")).height.to_int_clamped(0, 9000).ceil_div(200) {
    expect not tab.bounding_box(css(".forecast")).overlaps(tab.bounding_box(css(".trials")))
    tab.scroll_by(css(".page"), 0.0, 200.0)
  }
}

test "the longest names and figures fit a small phone too" {
  set_time_limit(120s)
  tab = open_save(save_of(before_tenth_sailing()))
  tab.resize(360, 700)
  tab.click("Orders")
  tab.click("Mithqal")
  enter(tab, "Stake", "10,000")
  tab.type("Clause 2 place", "Mogadishu")
  tab.click("Add a clause")
  tab.type("Clause 5 port", "Mogadishu")
  tab.type("Clause 5 order", "wait")
  enter(tab, "Clause 5 months", "12")
  tab.click(offer)
  tab.click("Trial of 1412")
  expect gains(tab).has("Unfinished") and tab.has_text(css(".trials .journal"), "Mogadishu")
  expect fits_sideways(tab, ".trials .account")
}

test "a letter that's about to be sealed can be tried first, and nothing is sent" {
  set_time_limit(120s)
  tab = open_orders_after(usual_years(2).moves)
  tab.resize(390, 800)
  enter(tab, "Stake", "0")
  if each(false, true) { tab.click("Ledger") }
  saved = saved_text(tab)
  tab.click("Send the fleet")
  expect tab.texts(css("dialog li button")) == [offer] and tab.is_focused(css("dialog h2"))

  tab.click("{offer}: Zuhura’s letter")
  expect tab.count(css("dialog")) == 0 and saved_text(tab) == saved
  expect tab.is_visible("If Zuhura had been sent with this letter and 1,200 dinars:")
  expect rows(tab).size == 2 and tab.is_focused(offer)
  expect 0.0 <= tab.bounding_box("Trial of 1406").y < 780.0
}

test "the help explains the trials" {
  tab = open_trials(0)
  tab.click("How to play")
  expect tab.has_text(css("dialog"), "sends the same letter and stake from each earlier April")
}
