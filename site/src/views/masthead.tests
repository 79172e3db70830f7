// The dialogs that open from the bar along the top.
import test_tabs { BoundingBox, BrowserTab, css }
import ../helpers/games { before_tenth_sailing }
import ../helpers/player { enter, open_save }
import ../helpers/saves { save_of, saved_moves }

with test_tabs

// All six captains are in port, and Baraka's stake won't cover his crew's wages.
fn open_whole_fleet() -> BrowserTab {
  tab = open_save(save_of(before_tenth_sailing()))
  tab.click("Orders")
  enter(tab, "Stake", "1")
  tab
}

// Whether all of it is within the part of the dialog that shows.
fn shows(tab: BrowserTab, box: BoundingBox) -> Bool {
  frame = tab.bounding_box(css("dialog"))
  box.y >= max(0.0, frame.y) and box.y + box.height <= frame.y + frame.height
}

fn is_in_sight(tab: BrowserTab, target: Str) -> Bool { shows(tab, tab.bounding_box(target)) }

test "the sealing dialog opens at its question and first warning, and Enter seals nothing" {
  set_time_limit(120s)
  tab = open_whole_fleet()
  (width, height) = each((375, 667), (390, 800), (1366, 650))
  tab.resize(width, height)
  tab.click("Send the fleet")
  expect tab.count(css("dialog li")) == 6
  expect is_in_sight(tab, css("h2", text: "Seal the letters?"))
  expect is_in_sight(tab, css("dialog b", text: "Baraka"))
  expect is_in_sight(tab, css("dialog p", text: "The crew would go 53 dinars short of its wages."))

  tab.press("enter")
  expect saved_moves(tab) == before_tenth_sailing().moves and not tab.is_visible("Skip to April")
}

// The last is a small laptop's window, zoomed to 400%.
test "every dialog opens at its heading, however little of it fits" {
  set_time_limit(120s)
  tab = open_whole_fleet()
  (width, height) = each((375, 667), (667, 375), (1366, 650), (340, 160))
  tab.resize(width, height)
  for button in ["How to play", "Start again", "Send the fleet"] {
    tab.click(button)
    expect (button, is_in_sight(tab, css("dialog h2"))) == (button, true)
    tab.press("escape")
  }
}

test "the keyboard meets every warning on its way to the seal" {
  set_time_limit(120s)
  tab = open_whole_fleet()
  (width, height) = each((375, 667), (1366, 650))
  tab.resize(width, height)
  tab.click("Send the fleet")

  warnings = css("dialog .caution")
  var seen = Set<Int>()
  while not tab.is_focused("Seal and sail") {
    for position, box in tab.bounding_boxes(warnings) {
      if shows(tab, box) { seen.add(position) }
    }

    tab.press("tab")
  }

  expect seen.size == tab.count(warnings) and seen.size > 2
}
