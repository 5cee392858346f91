// Drawing takes no time in these tests, so a slow phone is left to test/double_taps_*.mjs.
import test_tabs { BrowserTab, css, wait }
import ./helpers { open_on_phone, spell, walls }

with test_tabs

// Taps whatever is at this point of the screen.
fn tap_at(tab: BrowserTab, x: F64, y: F64) {
  tab.finger_down(css("html"), x, y)
  tab.finger_up()
}

// Taps on each side of the line between two buttons, with no pause.
fn tap_across(tab: BrowserTab, left: Str, right: Str) {
  (first, second) = (tab.bounding_box(left), tab.bounding_box(right))
  y = first.y + first.height / 2.0
  tap_at(tab, first.x + first.width - 3.0, y)
  tap_at(tab, second.x + 3.0, y)
}

fn with_two_lit_houses() -> BrowserTab {
  tab = open_on_phone(2, 375, height: 600)
  spell(tab, "pan")
  tab.visit("/?house=1")
  spell(tab, "beat")
  wait(1s)
  tab
}

test "quick taps on neighboring buttons all count" {
  set_time_limit(120s)
  tab = open_on_phone(1, 375, height: 600)
  tab.tap("A")
  tap_across(tab, "Undo", "Redo")
  tap_across(tab, "R", "T")
  expect walls(tab).starts_with("ART_")
}

test "a lit house's Next house ignores taps near the one that opened it, for half a second" {
  set_time_limit(120s)
  tab = with_two_lit_houses()
  button = tab.bounding_box("Next house")
  for shift in [0.0, 0.0, 30.0] {
    tap_at(tab, button.x + 20.0 + shift, button.y + 20.0)
    expect tab.address() == "/?house=2"
    wait(200ms)
  }

  tap_at(tab, button.x + 20.0, button.y + 20.0)
  expect tab.address() == "/?house=3"
}

test "straight after a tap, a key or a tap in another place still counts" {
  set_time_limit(120s)
  tab = with_two_lit_houses()
  tab.tap("Next house")
  if each(true, false) {
    tab.press_in("Next house", "enter")
    expect tab.address() == "/?house=3"
  } else {
    tab.tap("Play again")
    expect walls(tab).starts_with("___ ")
  }
}
