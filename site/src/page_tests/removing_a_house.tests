import test_tabs { BrowserTab, open_tab, wait }
import ../progress { Visit }
import ../street { house_at }
import ./helpers {
  ask, far_houses, go_to_house, hint_count, lane_awards, look_at_lane, message, open_on_phone, plot,
  repair, repairs_left, roof, selected, spell, walls,
}
import ./sample_saves { save_from_before_remove, store_text, store_visits }

with test_tabs

fn remove(tab: BrowserTab, number: Int) {
  for label in ["Houses", "Remove No. {number}", "Close"] { tab.click(label) }
}

fn first_wall(tab: BrowserTab) -> Text { walls(tab).cut(' ').0.replace("_", "") }

fn expect_afresh_in_500(tab: BrowserTab) {
  expect roof(tab).number == 500 and first_wall(tab) == ""
  expect selected(tab) == "1950s, letter 1: bare" and tab.is_visible("2 of 2 repairs left")
  expect tab.is_disabled("Undo") and tab.is_disabled("Redo")
}

// Types QU in each house, and then goes to house 1.
fn after_playing(numbers: [Int]) -> BrowserTab {
  tab = open_tab("/")
  for number in numbers {
    tab.visit("/?house={number}")
    spell(tab, "qu")
  }

  tab.visit("/?house=1")
  tab
}

test "Remove takes just that house off the lane, and the focus goes to the next" {
  set_time_limit(120s)
  tab = after_playing([500, 13, 77])
  tab.click("Houses")
  expect far_houses(tab) == ["500", "13", "77"]
  tab.click("Remove No. 13")
  expect far_houses(tab) == ["500", "77"] and tab.is_focused(plot(77))
  expect roof(tab).number == 1
  tab.reload()
  expect look_at_lane(tab) == ["500", "77"]
}

test "a removed house opens bare, and goes at the end once it's played in" {
  set_time_limit(120s)
  tab = after_playing([500, 13, 77])
  remove(tab, 13)
  tab.visit("/?house=13")
  expect first_wall(tab) == "" and tab.is_visible("3 of 3 repairs left")
  expect look_at_lane(tab) == ["500", "77"]
  spell(tab, "z")
  expect first_wall(tab) == "Z" and look_at_lane(tab) == ["500", "77", "13"]
  for number in [500, 77] {
    tab.visit("/?house={number}")
    expect first_wall(tab) == "QU"
  }
}

test "the keyboard removes the house that's being played, which starts afresh" {
  set_time_limit(120s)
  tab = open_tab("/?house=500")
  spell(tab, "qu")
  repair(tab, 1, walls(tab).cut(' ').1?.find('U') else panic("the 1960s have the U"), "a")
  expect repairs_left(tab) == 1
  tab.click("Houses")
  tab.press_in(plot(500), "tab")
  tab.press(each("enter", "space"))
  expect far_houses(tab).is_empty() and tab.is_focused(plot(12))
  tab.press("escape")
  expect_afresh_in_500(tab)
  tab.reload()
  expect look_at_lane(tab).is_empty()
}

test "a house that another tab removes starts afresh, and comes back in both" {
  set_time_limit(120s)
  (first, second) = (open_tab("/?house=500"), open_tab("/?house=500"))
  spell(first, "qu")
  go_to_house(first, 1)
  remove(first, 500)
  expect_afresh_in_500(second)
  for tab in [first, second] { expect look_at_lane(tab).is_empty() }
  spell(second, "z")
  expect first_wall(second) == "Z"
  for tab in [first, second] { expect look_at_lane(tab) == ["500"] }
}

// Games from before Remove have these houses on the lane, whatever they've saved of them.
fn with_old_save(take tab: BrowserTab, numbers: [Int]) -> BrowserTab {
  store_text(tab, save_from_before_remove(numbers))
  tab.reload()
  tab
}

// Another Remove, a house or the backdrop may then be under the pointer.
test "a double click removes one house, opens none and leaves Houses open" {
  set_time_limit(120s)
  (width, height) = each((375, 600), (1280, 1100))
  (numbers, removed) = each(([500, 13][..], 500), ([500][..], 500), ([500, 13, 77, 78, 79][..], 13))
  tab = with_old_save(open_on_phone(1, width, height: height), numbers)
  tab.click("Houses")
  tab.double_click("Remove No. {removed}")
  expect far_houses(tab) == numbers.filter(number => number != removed).map(number => "{number}")
  expect tab.address() == "/?house=1"
}

test "holding a key on Remove doesn't open the house that gets the focus" {
  set_time_limit(120s)
  key = each("enter", "space")
  tab = with_old_save(open_on_phone(1, 375), [500, 13])
  tab.click("Houses")
  tab.focus("Remove No. 500")
  tab.key_down(key)
  for _ in 0..3 {
    wait(400ms)
    tab.key_repeat(key)
  }

  tab.key_up(key)
  expect far_houses(tab) == ["13"] and tab.is_focused(plot(13)) and tab.address() == "/?house=1"
}

test "a house whose walls were bare already still loses its selection, Undo and Redo" {
  set_time_limit(120s)
  tabs = [open_tab("/?house=500"), open_tab("/?house=500")]
  for key in ["q", "backspace", "u", "ctrl+z", "down"] { tabs[0].press(key) }
  expect first_wall(tabs[0]) == "" and tabs[0].is_enabled("Undo") and tabs[0].is_enabled("Redo")
  remove(tabs[each(0, 1)], 500)
  expect_afresh_in_500(tabs[0])
}

test "removing another house leaves this one's walls, selection and Undo" {
  set_time_limit(120s)
  tab = after_playing([13])
  tab.visit("/?house=500")
  spell(tab, "qu")
  remove(tab, 13)
  expect first_wall(tab) == "QU" and selected(tab) == "1950s, letter 3: bare"
  expect tab.is_enabled("Undo")
}

test "looking round a removed house leaves it off the lane, while another tab plays on" {
  set_time_limit(120s)
  tab = open_tab("/")
  for label in ["Houses", "Today's house", "A"] { tab.click(label) }
  remove(tab, roof(tab).number)
  go_to_house(tab, 2)
  for label in ["Houses", "Today's house"] { tab.click(label) }
  for key in ["right", "ctrl+z"] { tab.press(key) }
  elsewhere = open_tab("/?house=1")
  spell(elsewhere, "b")
  expect selected(tab) == "1950s, letter 2: bare" and look_at_lane(elsewhere).is_empty()
}

test "a tab that hasn't yet heard of a removal doesn't undo it by playing elsewhere" {
  set_time_limit(120s)
  tab = after_playing([500, 13])
  store_visits(tab, [(500, Visit { is_removed: true }), (13, Visit {})], is_heard: false)
  spell(tab, "b")
  tab.reload()
  expect look_at_lane(tab) == ["13"]
}

test "a hint goes with its house, and asking again brings both back without counting it twice" {
  set_time_limit(120s)
  tab = open_tab("/?house=500")
  hint = ask(tab)
  remove(tab, 500)
  expect message(tab) != hint and look_at_lane(tab).is_empty()
  expect ask(tab) == hint and hint_count(tab) == "1 hint" and look_at_lane(tab) == ["500"]
}

test "a lit house goes dark and stays off the lane, and comes back with its star and its count" {
  set_time_limit(120s)
  tab = open_tab("/?house=500")
  tab.click("Hint")
  lit = house_at(500).puzzle().example(:star).texts()
  store_visits(tab, [(500, Visit { walls: lit, hints: 1 })])
  expect tab.is_visible("★ A perfect house! ★")
  remove(tab, 500)
  expect_afresh_in_500(tab)
  tab.reload()
  expect look_at_lane(tab).is_empty()
  spell(tab, "z")
  expect lane_awards(tab) == ["★ Silver star", "1 hint"]
}

test "typing in Houses plays nothing, after another tab removes the house that had the focus" {
  set_time_limit(120s)
  tab = open_on_phone(500, 375)
  spell(tab, "qu")
  tab.click("Houses")
  tab.focus("Remove No. 500")
  store_visits(tab, [(500, Visit { is_removed: true })])
  spell(tab, "z")
  expect far_houses(tab).is_empty()
}

test "a house can be removed when nothing can be saved" {
  tab = open_tab("/?house=500")
  spell(tab, "qu")
  tab.set_storage_full(true)
  remove(tab, 500)
  expect_afresh_in_500(tab)
  expect look_at_lane(tab).is_empty()
}
