import test_tabs { BrowserTab, css, wait }
import ./helpers/games { first_seed, old_seed, ten_years, ten_years_json }
import ./helpers/player { enter, house_figures, open_first_game, open_save, sail_a_year, write }
import ./helpers/saves { put_save, save_of, saved_text, storage_key }
import ./rules/desk { Desk }
import ./rules/fortune { Fortune, Weather }
import ./rules/ports { Port }
import ./rules/voyage { Commission }

with test_tabs

const unreadable_notice = "Your saved game couldn’t be read, so this is a new one. The browser will keep a copy of the old save."

fn prices(tab: BrowserTab) -> List<Text> { tab.texts(css(".markets .price")) }

// Each captain has his or her usual letter.
fn sailing(stakes: List<(Captain, Coins)>) -> Move {
  :sail(stakes.map(((captain, stake)) => Commission {
    captain,
    stake,
    letter: Desk {}.letter(captain),
  }))
}

fn save_of_one(move: Move) -> Text { save_of(Chronicle { seed: old_seed, moves: [move] }) }

// The page says that it can't read `text`, and plays the first game without losing that text.
fn expect_set_aside(tab: BrowserTab, text: Str) {
  newcomer = open_first_game(browser: "newcomer")
  expect tab.texts(css(".alert")) == [unreadable_notice]
  expect house_figures(tab) == ["1 of 10", "2,000", "0", "2,000"]
    and prices(tab) == prices(newcomer)
  expect saved_text(tab) == text

  for each_tab in [tab, newcomer] { sail_a_year(each_tab) }
  expect tab.stored(:local, "{storage_key}.unread") == text and tab.count(css(".alert")) == 0
  expect saved_text(tab) == saved_text(newcomer)
}

test "a save with a move that the house can't make is set aside" {
  text = save_of_one(
    each(
      sailing([(:baraka, 2001)]),
      Move.hire(:nadim),
      sailing([(:baraka, 900), (:zuhura, 1101)]),
      sailing([(:baraka, 100), (:baraka, 100)]),
      sailing([(:kanji, 100)]),
    )
  )

  expect_set_aside(open_save(text), text)
}

test "a save that stakes the last coin opens" {
  tab = open_save(save_of_one(sailing([(:baraka, 900), (:zuhura, 1100)])))
  expect house_figures(tab) == ["2 of 10", "3,518", "0", "3,518"] and tab.count(css(".alert")) == 0
}

test "the saved game of ten years opens whole, with no notice" {
  // The second is the very text that the first version wrote.
  tab = open_save(each(save_of(ten_years()), "\{\"chronicle\": {ten_years_json}}"))
  expect house_figures(tab)[3] == "37,579" and tab.count(css(".alert")) == 0
  tab.click("Journals")
  expect tab.count(css(".chooser option")) == 36
}

test "a save that another tab writes is set aside too, and the game that it replaced isn't shown" {
  tab = open_save(save_of_one(sailing([(:baraka, 900)])))
  text = save_of_one(sailing([(:baraka, 2001)]))
  put_save(tab, text)
  expect_set_aside(tab, text)
}

test "a save names the first edition, and one of any other is set aside" {
  tab = open_first_game()
  sail_a_year(tab)
  shown = tab.screen()
  tab.reload()
  expect tab.screen() == shown

  text = saved_text(tab)
  expect text.starts_with(`{"edition":1,`)
  unknown = text.replace(`"edition":1,`, `"edition":` + each("2", "0", `"next"`) + ",")
  put_save(tab, unknown, is_heard: false)
  tab.reload()
  expect_set_aside(tab, unknown)
}

test "a save that names no edition is of the first, and says so after its next move" {
  tab = open_save(save_of_one(sailing([(:baraka, 900)])))
  sail_a_year(tab)
  text = saved_text(tab)
  expect text.starts_with(`{"edition":1,"chronicle":{"seed":1402,`)
  tab.reload()
  expect house_figures(tab)[0] == "3 of 10" and tab.count(css(".alert")) == 0
}

fn open_second_year() -> BrowserTab {
  tab = open_save(save_of_one(sailing([(:baraka, 900)])))
  tab.click("Orders")
  enter(tab, "Clause 1 amount", "61")
  tab
}

test "whatever a tab is doing when its save turns unreadable, it keeps nothing of the old game" {
  tab = open_second_year()
  steps: List<Str> = ["Send the fleet", "Seal and sail"]
  for button in steps[..each(0..=2)] { tab.click(button) }

  text = each(ten_years_json[..500], save_of_one(:hire(:nadim)))
  put_save(tab, text)
  expect tab.count(css("dialog")) == 0
  tab.click("Orders")
  expect tab.is_disabled("Undo")
  expect_set_aside(tab, text)
}

test "a tab that missed the other's write tells the player before it saves over it" {
  tab = open_second_year()
  text = save_of_one(:hire(:nadim))
  put_save(tab, text, is_heard: false)
  changes: List<List<Str>> = [
    ["Add a clause"],
    ["Undo"],
    ["Stake it all"],
    ["Kanji", "Buy the ship for 1,200 dinars"],
    ["Send the fleet", "Seal and sail"],
  ]
  for button in changes[each(0..changes.size)] { tab.click(button) }
  expect_set_aside(tab, text)
}

test "the new game goes on if it can't be saved, and the old text is still kept" {
  tab = open_second_year()
  text = save_of_one(:hire(:nadim))
  put_save(tab, text)
  tab.set_storage_full(true)
  for _ in 0..2 { sail_a_year(tab) }
  expect house_figures(tab)[0] == "3 of 10" and saved_text(tab) == text

  tab.set_storage_full(false)
  sail_a_year(tab)
  expect house_figures(tab)[0] == "4 of 10" and tab.stored(:local, "{storage_key}.unread") == text
}

test "a second save that can't be read is told of too, and is kept beside the first" {
  tab = open_first_game()
  for text in ["first", "second"] {
    put_save(tab, text)
    tab.reload()
    expect tab.texts(css(".alert")) == [unreadable_notice]
    sail_a_year(tab)
  }

  expect tab.stored(:local, "{storage_key}.unread") == "first"
  expect tab.stored(:local, "{storage_key}.unread.2") == "second"
  expect house_figures(tab) == ["2 of 10", "3,963", "0", "3,963"]
}

test "the notice is in sight on a phone, however far the page had been scrolled" {
  tab = open_second_year()
  tab.resize(375, 667)
  tab.focus("Add a clause")
  put_save(tab, save_of_one(:hire(:nadim)))
  wait(1s)
  notice = tab.bounding_box(css(".alert"))
  expect notice.y > -1.0 and notice.y + notice.height <= 667.0
}

test "the first game has every peril that a captain's talent guards against" {
  fortune = Fortune { seed: first_seed }
  var weathers = Set<Weather>(), has_pirates = false
  for month in 0..120 {
    for port in Port.all {
      weathers.add(fortune.weather(port, month))
      if fortune.scene(port, month).happening == :pirates { has_pirates = true }
    }
  }

  expect weathers.has(:calm) and weathers.has(:storm) and has_pirates
}
