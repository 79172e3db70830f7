// What the player is told when the game can't be saved.
import test_tabs { BrowserTab, role }
import ../helpers/player { enter, house_figures, open_another_tab, open_first_game, sail_a_year }
import ../helpers/saves { saved_moves }

with test_tabs

fn year_and_worth(tab: BrowserTab) -> (Text, Text) {
  figures = house_figures(tab)
  (figures[0], figures[3])
}

fn is_told(tab: BrowserTab) -> Bool {
  tab.texts(role(:alert)).any(text => text.contains("be saved on this device."))
}

// The first year is saved, and the second isn't.
fn open_unsaved_year() -> BrowserTab {
  tab = open_first_game()
  sail_a_year(tab)
  expect not is_told(tab)
  tab.set_storage_full(true)
  sail_a_year(tab)
  expect is_told(tab)
  tab
}

test "the notice goes once there's room again, and the unsaved year is saved with the next" {
  tab = open_unsaved_year()
  tab.set_storage_full(false)
  sail_a_year(tab)
  expect not is_told(tab)
  tab.reload()
  expect year_and_worth(tab) == ("4 of 10", "8,374")
}

test "a tab that fell behind another's save says so every year, and leaves that save alone" {
  tab = open_unsaved_year()
  tab.click("Dismiss")
  tab.set_storage_full(false)
  other = open_another_tab()
  other.click("Orders")
  enter(other, "Stake", "500")
  other.close()

  for _ in 0..3 {
    expect not is_told(tab)
    sail_a_year(tab)
    expect is_told(tab)
    tab.click("Dismiss")
  }

  expect year_and_worth(tab) == ("6 of 10", "11,679")
  tab.reload()
  tab.click("Orders")
  expect year_and_worth(tab) == ("2 of 10", "3,963") and tab.value("Stake") == "500"
}

test "a dismissed notice stays away while a letter is written, until saving has worked again" {
  tab = open_unsaved_year()
  tab.click("Dismiss")
  tab.click("Orders")
  for (is_full, stake, is_news) in [(true, 500, false), (false, 600, false), (true, 700, true)] {
    tab.set_storage_full(is_full)
    enter(tab, "Stake", "{stake}")
    expect is_told(tab) == is_news
  }
}

test "on a phone the notice is in sight, and clear of one about a refused number" {
  tab = open_unsaved_year()
  tab.resize(375, 667)
  tab.click("Orders")
  enter(tab, "Stake", "abc")
  [unsaved, refusal] = tab.bounding_boxes(role(:alert)) else panic("there should be two notices")
  expect unsaved.y >= 0.0 and unsaved.y + unsaved.height <= refusal.y
  expect refusal.y + refusal.height <= 667.0
}

fn start_again(tab: BrowserTab) {
  for button in ["Start again", "Replay the same years"] { tab.click(button) }
}

test "an unsaved game that comes back to its own last save gives way to another tab's" {
  tab = open_unsaved_year()
  start_again(tab)
  tab.set_storage_full(false)
  other = open_another_tab()
  sail_a_year(other)

  for button in ["Send the fleet", "Seal and sail"] { tab.click(button) }
  expect year_and_worth(tab) == ("3 of 10", "6,131") and not is_told(tab)
  expect saved_moves(tab).size == 2
}

type Deed = fill_storage | free_storage | dismiss | set_stake | start_again | reload | change_tabs

// What the player does before each of several sailings.
type Interlude = List<Deed> where it.size <= 4
type Interludes = List<Interlude> where 2 <= it.size <= 4

test "whatever is done in two tabs, a sailing is saved or else the player is told" (
  interludes: Interludes,
) {
  set_time_limit(120s)
  var tab = open_unsaved_year(), other = open_another_tab()

  // Whether each tab has a new game, which the player has agreed will replace the saved one.
  var is_new = false, is_other_new = false
  for interlude in interludes {
    for deed in interlude {
      match deed {
        :fill_storage | :free_storage => tab.set_storage_full(deed == :fill_storage)
        :dismiss => if is_told(tab) { tab.click("Dismiss") }
        :set_stake => {
          tab.click("Orders")
          enter(tab, "Stake", "500")
        }
        :start_again => {
          start_again(tab)
          is_new = true
        }
        :reload => {
          tab.reload()
          is_new = false
        }
        :change_tabs => (tab, other, is_new, is_other_new) = (other, tab, is_other_new, is_new)
      }
    }

    before = saved_moves(tab)
    for button in ["Send the fleet", "Seal and sail"] { tab.click(button) }

    // A new game can sail to just what this tab last saved. It then has nothing unsaved, and gives
    // way at once to whatever the other tab has saved since.
    if not is_new or tab.is_visible("Skip to April") { tab.click("Skip to April") }
    after = saved_moves(tab)

    // No tab saves over a year that another has sealed.
    expect is_new or after.size >= before.size and after[..before.size] == before
    if is_told(tab) {
      expect after == before
    } else {
      reopened = open_another_tab()
      expect year_and_worth(reopened) == year_and_worth(tab)
      reopened.close()
      is_new = false
    }
  }
}
