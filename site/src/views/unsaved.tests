// What the player is told when the game can't be saved.
import test_tabs { BrowserTab, css, open_tab, role }
import ../helpers { enter, sail_a_year, saved_moves }

with test_tabs

fn year_and_worth(tab: BrowserTab) -> (Text, Text) {
  figures = tab.texts(css(".masthead dd"))
  (figures[0], figures[3])
}

fn is_told(tab: BrowserTab) -> Bool {
  tab.texts(role(:alert)).any(text => text.contains("be saved on this device."))
}

// The first year is saved, and the second isn't.
fn open_unsaved_year() -> BrowserTab {
  tab = open_tab("/")
  sail_a_year(tab)
  expect not is_told(tab)
  tab.set_storage_full(true)
  sail_a_year(tab)
  expect is_told(tab)
  tab
}

test "the notice goes once there's room again, and the unsaved year is saved with the next" {
  tab = open_unsaved_year()
  tab.set_storage_full(false)
  sail_a_year(tab)
  expect not is_told(tab)
  tab.reload()
  expect year_and_worth(tab) == ("4 of 10", "8,374")
}

test "a tab that fell behind another's save says so every year, and leaves that save alone" {
  tab = open_unsaved_year()
  tab.click("Dismiss")
  tab.set_storage_full(false)
  other = open_tab("/")
  other.click("Orders")
  enter(other, "Stake", "500")
  other.close()

  for _ in 0..3 {
    expect not is_told(tab)
    sail_a_year(tab)
    expect is_told(tab)
    tab.click("Dismiss")
  }

  expect year_and_worth(tab) == ("6 of 10", "11,679")
  tab.reload()
  tab.click("Orders")
  expect year_and_worth(tab) == ("2 of 10", "3,963") and tab.value("Stake") == "500"
}

type Deed = fill_storage | free_storage | dismiss | set_stake | start_again | reload | change_tabs

// What the player does before each of several sailings.
type Interlude = List<Deed> where it.size <= 4
type Interludes = List<Interlude> where 2 <= it.size <= 5

test "whatever is done in two tabs, a sailing is saved or else the player is told" (
  interludes: Interludes,
) {
  set_time_limit(120s)
  var tab = open_unsaved_year(), other = open_tab("/")
  for interlude in interludes {
    for deed in interlude {
      match deed {
        :fill_storage | :free_storage => tab.set_storage_full(deed == :fill_storage)
        :dismiss => if is_told(tab) { tab.click("Dismiss") }
        :set_stake => {
          tab.click("Orders")
          enter(tab, "Stake", "500")
        }
        :start_again => for button in ["Start again", "Replay the same years"] { tab.click(button) }
        :reload => tab.reload()
        :change_tabs => (tab, other) = (other, tab)
      }
    }

    before = saved_moves(tab)
    sail_a_year(tab)
    after = saved_moves(tab)

    // No tab saves over a year that another has sealed.
    expect after.size >= before.size and after[..before.size] == before
    if is_told(tab) {
      expect after == before
    } else {
      reopened = open_tab("/")
      expect year_and_worth(reopened) == year_and_worth(tab)
      reopened.close()
    }
  }
}
