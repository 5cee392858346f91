import random
import test_tabs { BrowserTab, open_tab }
import ./helpers { go_to_house, pick, plot, repair, roof, selected, spell, walls }

with test_tabs

test "starting over twice takes one Undo" {
  tab = open_tab("/")
  expect tab.is_disabled("Undo")
  spell(tab, "bold")
  repair(tab, 4, 0, "x")
  for _ in 0..2 { tab.click("Start over") }
  expect walls(tab) == "____ ___ ___ ___S S___S" and selected(tab) == "1950s, letter 1: bare"
  tab.click("Undo")
  expect walls(tab) == "BOLD BLD DLB DLBS XDLBS"
}

test "after Undo, the next letter takes the place of the one that was undone" {
  tab = open_tab("/")
  spell(tab, "bx")
  tab.click("Undo")
  spell(tab, "old")
  expect walls(tab).starts_with("BOLD")
}

test "choosing the house that's already open leaves Start over to be undone" {
  tab = open_tab("/")
  spell(tab, "bol")
  tab.click("Start over")
  go_to_house(tab, 1)
  tab.click("Undo")
  expect walls(tab).starts_with("BOL_")
}

// After Undo or Redo, the walls and the selected peg settle what the next key does.
fn seen(tab: BrowserTab) -> (Text, Text?) { (walls(tab), selected(tab)) }

test "after any moves, Undo returns to just before the last one, and Redo to just before Undo" {
  set_time_limit(120s)
  tab = open_tab("/?house=2")
  var past = List<(Text, Text?)>(), undone = List<(Text, Text?)>()
  var rng = random.new(2), now = seen(tab), redo_count = 0
  for _ in 0..50 {
    before = copy now
    choice = rng.below(12)
    if choice < 3 and past.pop() is some(earlier) {
      tab.click("Undo")
      now = seen(tab)
      expect now == earlier
      undone.push(before)
    } else if choice < 5 and undone.pop() is some(later) {
      tab.click("Redo")
      now = seen(tab)
      expect now == later
      past.push(before)
      redo_count += 1
    } else {
      press_anything(tab, edit rng)
      now = seen(tab)
      if now.0 != before.0 {
        past.push(before)
        undone.clear()
      }
    }

    if rng.chance(0.4) {
      look_around(tab, edit rng)
      expect seen(tab) == now
    }

    expect tab.is_disabled("Undo") == past.is_empty()
    expect tab.is_disabled("Redo") == undone.is_empty()
  }

  expect redo_count > 0
  while past.pop() is some(earlier) {
    tab.click("Undo")
    expect seen(tab) == earlier
  }
}

fn press_anything(tab: BrowserTab, edit rng: random.Rng) {
  match rng.below(8) {
    0 => tab.click("Start over")
    1 => pick(tab, rng.below(2), rng.below(3))
    2 | 3 => tab.press("backspace")
    else => tab.press(["j", "q", "x"][rng.below(3)])
  }
}

// Uses the masthead, without leaving the house.
fn look_around(tab: BrowserTab, edit rng: random.Rng) {
  detours: List<List<Text>> = [
    ["Houses", "Close"],
    ["Houses", plot(roof(tab).number)],
    ["How to play", "Close"],
    ["Mute", "Unmute"],
  ]
  for target in detours[rng.below(detours.size)] { tab.click(target) }
}
