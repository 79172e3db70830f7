import test_tabs { BrowserTab, css }
import ../helpers/games { first_seed, old_seed }
import ../helpers/player { copy_letter, enter, open_orders, sail_a_year, write }

with test_tabs

test "the forecast and the margin follow the letter as it's changed" {
  tab = open_orders(old_seed)

  // This was worked out apart from the game, with gold at 89 and cloth at 18 in Cambay.
  expect tab.texts(css(".forecast"))
    == ["Rehearsal, at the last known prices Cambay, and home in January 1406 +638"]
  expect tab.texts(css(".verdict"))
    == ["bought 15 lots", "sailed", "sold 15 lots", "bought 30 lots"]
  expect tab.count(css(".caution")) == 0

  tab.type("Clause 2 place", "Aden")
  expect tab.texts(css(".verdict"))[2] == "I never called at Cambay."
  expect tab.attribute(css(".route path:first-child"), "data-to") == "aden"
  expect tab.texts(css(".caution"))
    == ["This would lose money.", "15 lots of gold would come back to Kilwa unsold."]

  tab.click("Zuhura")
  expect tab.texts(css(".forecast .gain")) == ["+920"]
}

test "a letter that goes nowhere is pointed out again before it's sealed" {
  tab = open_orders(old_seed)
  tab.click("Strike out clause 2")
  tab.click("Send the fleet")
  expect tab.texts(css("dialog .caution")) == ["No clause takes Baraka out of Kilwa."]
}

test "a long wait and an idle stake are pointed out" {
  tab = open_orders(old_seed)
  enter(tab, "Stake", "2000")
  enter(tab, "Clause 1 amount", "10")
  tab.click("Add a clause")
  tab.type("Clause 5 order", "wait")
  enter(tab, "Clause 5 months", "7")
  expect tab.has_text(css(".forecast"), "home in January 1407")
  expect tab.texts(css(".caution")) == [
    "Baraka would miss the wind home, and next April’s sailing.",
    "1,427 dinars of the stake would never be spent.",
  ]
}

test "a captain with no stake has no rehearsal" {
  tab = open_orders(old_seed)
  enter(tab, "Stake", "0")
  expect tab.is_visible("With no stake, Baraka stays in port this year.")
  expect tab.count(css(".forecast, .verdict, .route")) == 0
}

// Tabs through the letter, and gives the fields that were under the forecast when they had the
// focus.
fn hidden_fields(tab: BrowserTab) -> List<Text> {
  var hidden = List<Text>()
  tab.focus("Stake")
  while not tab.is_focused("Undo") {
    tab.press("tab")
    if tab.bounding_box(css(":focus")).overlaps(tab.bounding_box(css(".forecast"))) {
      hidden.push(tab.attribute(css(":focus"), "aria-label") else tab.texts(css(":focus"))[0])
    }
  }

  hidden
}

fn open_coasting_letter() -> BrowserTab {
  tab = open_orders(old_seed)
  copy_letter(tab, "Along the coast: Aden, Hormuz, Cambay")
  tab
}

test "on a small laptop, the forecast doesn't cover the word that the keyboard is on" {
  tab = open_coasting_letter()
  tab.resize(1280, 600)
  expect hidden_fields(tab) == []
}

test "the keyboard's place stays in sight in any window, even beside the longest route" {
  set_time_limit(120s)
  tab = open_coasting_letter()
  if each(false, true) { tab.type("Clause 6 place", "Aden") }
  (width, height) = each((375, 667), (800, 500), (1024, 700))
  tab.resize(width, height)
  expect hidden_fields(tab) == []
}

// Whether the forecast lies over a captain's button, or the stake's slider or field.
fn is_covering(tab: BrowserTab) -> Bool {
  strip = tab.bounding_box(css(".forecast"))
  tab.bounding_boxes(css(".fleet button, .stake input")).any(box => box.overlaps(strip))
}

test "on a phone, the forecast doesn't hide whose it is" {
  tab = open_orders(old_seed)
  tab.resize(390, 800)
  expect not is_covering(tab)
}

fn scroll(tab: BrowserTab, pixels: F64) { tab.scroll_by(css(".page"), 0.0, pixels) }

test "however the page is scrolled, the forecast is clear of the captains and the stake" {
  set_time_limit(120s)
  tab = open_coasting_letter()
  (width, height) = each((390, 800), (375, 667), (800, 500), (1280, 400))
  tab.resize(width, height)
  scroll(tab, -9000.0)
  page = tab.bounding_box(css(".page"))
  expect page.y == 0.0 and not is_covering(tab)

  // A step is less than the strip's height, so nothing can pass under it unseen.
  for _ in 0..(page.height.to_int_clamped(0, 9000) - height).ceil_div(50) {
    scroll(tab, 50.0)
    expect not is_covering(tab)
  }

  expect tab.bounding_box(css(".steps")).y < F64(height)
}

test "the forecast is in sight while the middle of a long letter is being changed" {
  tab = open_coasting_letter()
  (width, height) = each((390, 800), (375, 667))
  tab.resize(width, height)
  scroll(tab, tab.bounding_box("Clause 3 order").y - F64(height / 2))
  expect (tab.bounding_box("Clause 3 order").y - F64(height / 2)).abs() < 2.0
  strip = tab.bounding_box(css(".forecast"))
  expect strip.y > 0.0 and strip.y + strip.height <= F64(height + 1)
}

test "a rehearsal knows that the house's own cargo has just lowered a price in Kilwa" {
  // Zuhura lingers, and sells her porcelain at home in the very April that Baraka sails again.
  tab = open_orders(old_seed)
  tab.click("Zuhura")
  tab.click("Add a clause")
  tab.type("Clause 5 order", "wait")
  enter(tab, "Clause 5 months", "6")
  sail_a_year(tab)

  tab.click("Orders")
  tab.click("Baraka")
  tab.type("Clause 1 good", "porcelain")
  enter(tab, "Clause 1 amount", "115")
  rehearsed = tab.texts(css(".verdict"))[0]
  sail_a_year(tab)
  tab.click("Read Baraka’s journal")
  expect rehearsed == tab.texts(css(".verdict"))[0]
}

// Ends Baraka's letter with "At Cambay, if the news from Malacca puts porcelain below 40, sail for
// Calicut".
fn ask_after_malacca(tab: BrowserTab) {
  write(tab, 5, [("port", "Cambay"), ("order", "sail for"), ("place", "Calicut")])
  write(tab, 5, [
    ("condition", "if the news from"),
    ("condition place", "Malacca"),
    ("condition good", "porcelain"),
    ("condition side", "below"),
    ("condition amount", "40"),
  ])
}

test "a rehearsal dates its news by Kilwa's letter, and a journal by what was really heard" {
  tab = open_orders(first_seed)
  ask_after_malacca(tab)
  expect tab.texts(css(".verdict"))[4]
    == "My news of Malacca, from January 1404, put porcelain at 48."
  sail_a_year(tab)
  tab.click("Read Baraka’s journal")
  expect tab.texts(css(".verdict"))[4]
    == "My news of Malacca, from January 1405, put porcelain at 55."
}

test "in a later year too, a rehearsal's news of prices and pirates is as old as Kilwa's" {
  tab = open_orders(first_seed)
  for _ in 0..2 { sail_a_year(tab) }
  tab.click("Orders")
  ask_after_malacca(tab)
  expect tab.texts(css(".verdict"))[4]
    == "My news of Malacca, from December 1405, put porcelain at 53."
  write(tab, 5, [("condition", "if you hear of pirates off"), ("condition place", "Malacca")])
  expect tab.texts(css(".verdict"))[4]
    == "My news of Malacca, from December 1405, told of no pirates."
}
