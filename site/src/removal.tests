import test_tabs { BrowserTab, css, open_tab, wait }
import ./helpers { open_on_phone, repair, repairs_left, selected, spell, spell_on_tray, walls }

with test_tabs

// The numbers after the first twelve, with Houses open. Just those have Remove.
fn listed(tab: BrowserTab) -> List<Text> {
  numbers = tab.texts(css(".plot text"))
  expect numbers[..12] == List.filled_by(12, index => "{index + 1}")
  expect tab.count(css("button", text: "Remove")) == numbers.size - 12
  for number in numbers[12..] { expect tab.is_visible("Remove No. {number}") }
  numbers[12..]
}

fn look_at_lane(tab: BrowserTab) -> List<Text> {
  tab.click("Houses")
  numbers = listed(tab)
  tab.click("Close")
  numbers
}

fn remove(tab: BrowserTab, number: Int) {
  for label in ["Houses", "Remove No. {number}", "Close"] { tab.click(label) }
}

fn house_played(tab: BrowserTab) -> Text { tab.texts(css(".roof text"))[0] }

fn first_wall(tab: BrowserTab) -> Text { walls(tab).cut(' ').0.replace("_", "") }

fn expect_afresh_in_500(tab: BrowserTab) {
  expect house_played(tab) == "No. 500" and first_wall(tab) == ""
  expect selected(tab) == "1950s, letter 1: bare" and tab.is_visible("2 of 2 repairs left")
  expect tab.is_disabled("Undo") and tab.is_disabled("Redo")
}

// Types QU in each house, and then goes to house 1.
fn after_playing(numbers: [Int]) -> BrowserTab {
  tab = open_tab("/")
  for number in numbers {
    tab.visit("/?house={number}")
    spell(tab, "qu")
  }

  tab.visit("/?house=1")
  tab
}

test "Remove takes just that house off the lane, and the focus goes to the next" {
  set_time_limit(120s)
  tab = after_playing([500, 13, 77])
  tab.click("Houses")
  expect listed(tab) == ["500", "13", "77"]
  tab.click("Remove No. 13")
  expect listed(tab) == ["500", "77"] and tab.is_focused(css("#house-77"))
  expect house_played(tab) == "No. 1"
  tab.reload()
  expect look_at_lane(tab) == ["500", "77"]
}

test "a removed house opens bare, and goes at the end once it's played in" {
  set_time_limit(120s)
  tab = after_playing([500, 13, 77])
  remove(tab, 13)
  tab.visit("/?house=13")
  expect first_wall(tab) == "" and tab.is_visible("3 of 3 repairs left")
  expect look_at_lane(tab) == ["500", "77"]
  spell(tab, "z")
  expect first_wall(tab) == "Z" and look_at_lane(tab) == ["500", "77", "13"]
  for number in [500, 77] {
    tab.visit("/?house={number}")
    expect first_wall(tab) == "QU"
  }
}

test "the keyboard removes the house that's being played, which starts afresh" {
  set_time_limit(120s)
  tab = open_tab("/?house=500")
  spell(tab, "qu")
  repair(tab, 1, walls(tab).cut(' ').1?.find('U') else panic("the 1960s have the U"), "a")
  expect repairs_left(tab) == 1
  tab.click("Houses")
  tab.press_in(css("#house-500"), "tab")
  tab.press(each("enter", "space"))
  expect listed(tab).is_empty() and tab.is_focused(css("#house-12"))
  tab.press("escape")
  expect_afresh_in_500(tab)
  tab.reload()
  expect look_at_lane(tab).is_empty()
}

test "a house that another tab removes starts afresh, and comes back in both" {
  set_time_limit(120s)
  (first, second) = (open_tab("/?house=500"), open_tab("/?house=500"))
  spell(first, "qu")
  for target in ["Houses", css("#house-1")] { first.click(target) }
  remove(first, 500)
  expect_afresh_in_500(second)
  for tab in [first, second] { expect look_at_lane(tab).is_empty() }
  spell(second, "z")
  expect first_wall(second) == "Z"
  for tab in [first, second] { expect look_at_lane(tab) == ["500"] }
}

test "Remove can be tapped on a short phone, and covers nothing" {
  set_time_limit(120s)
  tab = open_on_phone(1, 375, height: 600)
  for number in [500, 13] {
    tab.visit("/?house={number}")
    spell_on_tray(tab, "QU")
  }

  tab.visit("/?house=1")
  tab.tap("Houses")
  wait(1s)
  for button in tab.bounding_boxes(css(".remove")) {
    expect button.width >= 32.0 and button.height >= 32.0
    expect not tab.bounding_boxes(css(".plot, .plot *")).any(part => part.overlaps(button))
  }

  expect not tab.overflows_horizontally(css("html, dialog, .plots"))
  tab.tap("Remove No. 500")
  expect listed(tab) == ["13"] and tab.address() == "/?house=1"
}
