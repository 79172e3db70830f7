// What the player is told when the game can't be saved.
import test_tabs { BrowserTab, css, open_tab, role }
import ../helpers { enter, sail_a_year }

with test_tabs

fn year_and_worth(tab: BrowserTab) -> (Text, Text) {
  figures = tab.texts(css(".masthead dd"))
  (figures[0], figures[3])
}

fn is_told(tab: BrowserTab) -> Bool {
  tab.texts(role(:alert)).any(text => text.contains("be saved on this device."))
}

// The first year is saved, and the second isn't.
fn open_unsaved_year() -> BrowserTab {
  tab = open_tab("/")
  sail_a_year(tab)
  expect not is_told(tab)
  tab.set_storage_full(true)
  sail_a_year(tab)
  expect is_told(tab)
  tab
}

test "the notice goes once there's room again, and the unsaved year is saved with the next" {
  tab = open_unsaved_year()
  tab.set_storage_full(false)
  sail_a_year(tab)
  expect not is_told(tab)
  tab.reload()
  expect year_and_worth(tab) == ("4 of 10", "8,374")
}

test "a tab that fell behind another's save says so every year, and leaves that save alone" {
  tab = open_unsaved_year()
  tab.click("Dismiss")
  tab.set_storage_full(false)
  other = open_tab("/")
  other.click("Orders")
  enter(other, "Stake", "500")
  other.close()

  for _ in 0..3 {
    expect not is_told(tab)
    sail_a_year(tab)
    expect is_told(tab)
    tab.click("Dismiss")
  }

  expect year_and_worth(tab) == ("6 of 10", "11,679")
  tab.reload()
  tab.click("Orders")
  expect year_and_worth(tab) == ("2 of 10", "3,963") and tab.value("Stake") == "500"
}
