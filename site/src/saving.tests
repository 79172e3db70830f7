// Saving, as the player meets it: saves that open, saves that can't be read, and games that can't
// be saved.
import test_tabs { BrowserTab, css, role, wait }
import ./helpers/games { old_seed, ten_years, ten_years_json }
import ./helpers/player {
  enter, house_figures, open_another_tab, open_first_game, open_game, open_save, prices,
  sail_a_year,
}
import ./helpers/saves { put_save, save_of, saved_moves, saved_text, storage_key }
import ./rules/captains { Captain }
import ./rules/desk { Desk }
import ./rules/game { Chronicle, Move }
import ./rules/shares { Coins }
import ./rules/voyage { Commission }

with test_tabs

// Each captain has his or her usual letter.
fn sailing(stakes: List<(Captain, Coins)>) -> Move {
  :sail(stakes.map(((captain, stake)) => Commission {
    captain,
    stake,
    letter: Desk {}.letter(captain),
  }))
}

fn save_of_one(move: Move) -> Text { save_of(Chronicle { seed: old_seed, moves: [move] }) }

fn start_again(tab: BrowserTab) {
  for button in ["Start again", "Replay the same years"] { tab.click(button) }
}

// These saves open.

test "a save that stakes the last coin opens" {
  tab = open_save(save_of_one(sailing([(:baraka, 900), (:zuhura, 1100)])))
  expect house_figures(tab) == ["2 of 10", "3,518", "0", "3,518"] and tab.count(css(".alert")) == 0
}

test "the saved game of ten years opens whole, with no notice" {
  // The second is the very text that the first version wrote.
  tab = open_save(each(save_of(ten_years()), "\{\"chronicle\": {ten_years_json}}"))
  expect house_figures(tab)[3] == "37,579" and tab.count(css(".alert")) == 0
  tab.click("Journals")
  expect tab.count(css(".chooser option")) == 36
}

test "a save that names no edition is of the first, and says so after its next move" {
  tab = open_save(save_of_one(sailing([(:baraka, 900)])))
  sail_a_year(tab)
  text = saved_text(tab)
  expect text.starts_with(`{"edition":1,"chronicle":{"seed":1402,`)
  tab.reload()
  expect house_figures(tab)[0] == "3 of 10" and tab.count(css(".alert")) == 0
}

test "a saved game keeps its own seed, and so does a replay of its years" {
  tab = open_save(each(save_of(Chronicle { seed: old_seed }), `{"desk": {}}`))
  expect prices(tab)[..3] == ["37", "59", "115"]
  start_again(tab)
  expect prices(tab)[..3] == ["37", "59", "115"]
}

// These saves can't be read.

const unreadable_notice = "Your saved game couldn’t be read, so this is a new one. The browser will keep a copy of the old save."

// The page says that it can't read `text`, and plays the first game without losing that text.
fn expect_set_aside(tab: BrowserTab, text: Str) {
  newcomer = open_first_game(browser: "newcomer")
  expect tab.texts(css(".alert")) == [unreadable_notice]
  expect house_figures(tab) == ["1 of 10", "2,000", "0", "2,000"]
    and prices(tab) == prices(newcomer)
  expect saved_text(tab) == text

  for each_tab in [tab, newcomer] { sail_a_year(each_tab) }
  expect tab.stored(:local, "{storage_key}.unread") == text and tab.count(css(".alert")) == 0
  expect saved_text(tab) == saved_text(newcomer)
}

test "a damaged save is set aside, whether or not the tab had a year of its own" {
  tab = open_game(old_seed)
  if each(false, true) { sail_a_year(tab) }
  expect tab.count(css(".alert")) == 0
  text = each(ten_years_json[..500], `{"chronicle": {"seed": 1, "moves": [{"hire": "sinbad"}]}}`)
  put_save(tab, text)
  tab.reload()
  expect_set_aside(tab, text)
}

test "a save with a move that the house can't make is set aside" {
  text = save_of_one(
    each(
      sailing([(:baraka, 2001)]),
      Move.hire(:nadim),
      sailing([(:baraka, 900), (:zuhura, 1101)]),
      sailing([(:baraka, 100), (:baraka, 100)]),
      sailing([(:kanji, 100)]),
    )
  )

  expect_set_aside(open_save(text), text)
}

test "a save that another tab writes is set aside too, and the game that it replaced isn't shown" {
  tab = open_save(save_of_one(sailing([(:baraka, 900)])))
  text = save_of_one(sailing([(:baraka, 2001)]))
  put_save(tab, text)
  expect_set_aside(tab, text)
}

test "a save names the first edition, and one of any other is set aside" {
  tab = open_first_game()
  sail_a_year(tab)
  shown = tab.screen()
  tab.reload()
  expect tab.screen() == shown

  text = saved_text(tab)
  expect text.starts_with(`{"edition":1,`)
  unknown = text.replace(`"edition":1,`, `"edition":` + each("2", "0", `"next"`) + ",")
  put_save(tab, unknown, is_heard: false)
  tab.reload()
  expect_set_aside(tab, unknown)
}

fn open_second_year() -> BrowserTab {
  tab = open_save(save_of_one(sailing([(:baraka, 900)])))
  tab.click("Orders")
  enter(tab, "Clause 1 amount", "61")
  tab
}

test "whatever a tab is doing when its save turns unreadable, it keeps nothing of the old game" {
  tab = open_second_year()
  steps: List<Str> = ["Send the fleet", "Seal and sail"]
  for button in steps[..each(0..=2)] { tab.click(button) }

  text = each(ten_years_json[..500], save_of_one(:hire(:nadim)))
  put_save(tab, text)
  expect tab.count(css("dialog")) == 0
  tab.click("Orders")
  expect tab.is_disabled("Undo")
  expect_set_aside(tab, text)
}

test "a tab that missed the other's write tells the player before it saves over it" {
  tab = open_second_year()
  text = save_of_one(:hire(:nadim))
  put_save(tab, text, is_heard: false)
  changes: List<List<Str>> = [
    ["Add a clause"],
    ["Undo"],
    ["Stake it all"],
    ["Kanji", "Buy the ship for 1,200 dinars"],
    ["Send the fleet", "Seal and sail"],
  ]
  for button in changes[each(0..changes.size)] { tab.click(button) }
  expect_set_aside(tab, text)
}

test "the new game goes on if it can't be saved, and the old text is still kept" {
  tab = open_second_year()
  text = save_of_one(:hire(:nadim))
  put_save(tab, text)
  tab.set_storage_full(true)
  for _ in 0..2 { sail_a_year(tab) }
  expect house_figures(tab)[0] == "3 of 10" and saved_text(tab) == text

  tab.set_storage_full(false)
  sail_a_year(tab)
  expect house_figures(tab)[0] == "4 of 10" and tab.stored(:local, "{storage_key}.unread") == text
}

test "a second save that can't be read is told of too, and is kept beside the first" {
  tab = open_first_game()
  for text in ["first", "second"] {
    put_save(tab, text)
    tab.reload()
    expect tab.texts(css(".alert")) == [unreadable_notice]
    sail_a_year(tab)
  }

  expect tab.stored(:local, "{storage_key}.unread") == "first"
  expect tab.stored(:local, "{storage_key}.unread.2") == "second"
  expect house_figures(tab) == ["2 of 10", "3,963", "0", "3,963"]
}

test "the notice is in sight on a phone, however far the page had been scrolled" {
  tab = open_second_year()
  tab.resize(375, 667)
  tab.focus("Add a clause")
  put_save(tab, save_of_one(:hire(:nadim)))
  wait(1s)
  notice = tab.bounding_box(css(".alert"))
  expect notice.y > -1.0 and notice.y + notice.height <= 667.0
}

// These games can't be saved.

fn year_and_worth(tab: BrowserTab) -> (Text, Text) {
  figures = house_figures(tab)
  (figures[0], figures[3])
}

fn says_unsaved(tab: BrowserTab) -> Bool {
  tab.texts(role(:alert)).any(text => text.contains("be saved on this device."))
}

// The first year is saved, and the second isn't.
fn open_unsaved_year() -> BrowserTab {
  tab = open_first_game()
  sail_a_year(tab)
  expect not says_unsaved(tab)
  tab.set_storage_full(true)
  sail_a_year(tab)
  expect says_unsaved(tab)
  tab
}

test "the game goes on even if its very first year can't be saved" {
  tab = open_game(old_seed)
  tab.set_storage_full(true)
  sail_a_year(tab)
  expect says_unsaved(tab) and house_figures(tab) == ["2 of 10", "3,518", "0", "3,518"]
}

test "the notice goes once there's room again, and the unsaved year is saved with the next" {
  tab = open_unsaved_year()
  tab.set_storage_full(false)
  sail_a_year(tab)
  expect not says_unsaved(tab)
  tab.reload()
  expect year_and_worth(tab) == ("4 of 10", "8,374")
}

test "a tab that fell behind another's save says so every year, and leaves that save alone" {
  tab = open_unsaved_year()
  tab.click("Dismiss")
  tab.set_storage_full(false)
  other = open_another_tab()
  other.click("Orders")
  enter(other, "Stake", "500")
  other.close()

  for _ in 0..3 {
    expect not says_unsaved(tab)
    sail_a_year(tab)
    expect says_unsaved(tab)
    tab.click("Dismiss")
  }

  expect year_and_worth(tab) == ("6 of 10", "11,679")
  tab.reload()
  tab.click("Orders")
  expect year_and_worth(tab) == ("2 of 10", "3,963") and tab.value("Stake") == "500"
}

test "a dismissed notice stays away while a letter is written, until saving has worked again" {
  tab = open_unsaved_year()
  tab.click("Dismiss")
  tab.click("Orders")
  for (is_full, stake, is_news) in [(true, 500, false), (false, 600, false), (true, 700, true)] {
    tab.set_storage_full(is_full)
    enter(tab, "Stake", "{stake}")
    expect says_unsaved(tab) == is_news
  }
}

test "on a phone the notice is in sight, and clear of one about a refused number" {
  tab = open_unsaved_year()
  tab.resize(375, 667)
  tab.click("Orders")
  enter(tab, "Stake", "abc")
  [unsaved, refusal] = tab.bounding_boxes(role(:alert)) else panic("there should be two notices")
  expect unsaved.y >= 0.0 and unsaved.y + unsaved.height <= refusal.y
  expect refusal.y + refusal.height <= 667.0
}

test "an unsaved game that comes back to its own last save gives way to another tab's" {
  tab = open_unsaved_year()
  start_again(tab)
  tab.set_storage_full(false)
  other = open_another_tab()
  sail_a_year(other)

  for button in ["Send the fleet", "Seal and sail"] { tab.click(button) }
  expect year_and_worth(tab) == ("3 of 10", "6,131") and not says_unsaved(tab)
  expect saved_moves(tab).size == 2
}

type Deed = fill_storage | free_storage | dismiss | set_stake | start_again | reload | change_tabs

// What the player does before each of several sailings.
type Interlude = List<Deed> where it.size <= 4
type Interludes = List<Interlude> where 2 <= it.size <= 4

test "whatever is done in two tabs, a sailing is saved or else the player is told" (
  interludes: Interludes,
) {
  set_time_limit(120s)
  var tab = open_unsaved_year(), other = open_another_tab()

  // Whether each tab has a new game, which the player has agreed will replace the saved one.
  var is_new = false, is_other_new = false
  for interlude in interludes {
    for deed in interlude {
      match deed {
        :fill_storage | :free_storage => tab.set_storage_full(deed == :fill_storage)
        :dismiss => if says_unsaved(tab) { tab.click("Dismiss") }
        :set_stake => {
          tab.click("Orders")
          enter(tab, "Stake", "500")
        }
        :start_again => {
          start_again(tab)
          is_new = true
        }
        :reload => {
          tab.reload()
          is_new = false
        }
        :change_tabs => (tab, other, is_new, is_other_new) = (other, tab, is_other_new, is_new)
      }
    }

    before = saved_moves(tab)
    for button in ["Send the fleet", "Seal and sail"] { tab.click(button) }

    // A new game can sail to just what this tab last saved. It then has nothing unsaved, and gives
    // way at once to whatever the other tab has saved since.
    if not is_new or tab.is_visible("Skip to April") { tab.click("Skip to April") }
    after = saved_moves(tab)

    // No tab saves over a year that another has sealed.
    expect is_new or after.size >= before.size and after[..before.size] == before
    if says_unsaved(tab) {
      expect after == before
    } else {
      reopened = open_another_tab()
      expect year_and_worth(reopened) == year_and_worth(tab)
      reopened.close()
      is_new = false
    }
  }
}
