import test_tabs { BoundingBox, BrowserTab, css, open_tab, wait }
import ./helpers {
  go_to_house, is_within, open_on_phone, pick, refund_notice, repair, repairs_left, spell, walls,
}

with test_tabs

// Whatever tells of a refund, wherever it's drawn.
fn notices() -> Text { css("p, .toast", showing: "refunded") }

// This is house 11, which allows three repairs.
fn type_over_three_repairs(tab: BrowserTab) {
  spell(tab, "abuse")
  for index, letter in ["c", "r", "i"] { repair(tab, 1, index + 1, letter) }
  pick(tab, 0, 0)
  spell(tab, "plant")
}

test "while three refunds are told, a tap on any peg selects it" {
  set_time_limit(120s)
  (width, height) = each((390, 800), (375, 600), (1366, 660))
  tab = open_on_phone(11, width, height: height)
  type_over_three_repairs(tab)
  expect walls(tab) == "PLANT PLATN LPATN LPAN SLPAN" and repairs_left(tab) == 3
  for room, size in [5, 5, 5, 4, 5] {
    for peg in 0..size {
      tab.tap(css("#peg-{room}-{peg}"))
      expect tab.attribute(css("#peg-{room}-{peg}"), "aria-pressed") == "true"
    }
  }

  expect refund_notice(tab) == "3 repairs refunded from the 1960s."
}

// Four decades make the longest notice.
test "on any screen, a refund's notice is in view, and neither covers nor shifts a button" {
  set_time_limit(120s)
  tab = open_on_phone(588, 375)
  spell(tab, "abuse")
  for (room, peg, letter) in [(1, 0, "w"), (2, 1, "x"), (3, 1, "y"), (4, 0, "z")] {
    repair(tab, room, peg, letter)
  }

  pick(tab, 0, 0)
  phones = [(320, 568), (375, 600), (390, 800), (568, 320), (667, 375), (932, 430)]
  for (width, height) in phones[..] + [(768, 1024), (1366, 660)] {
    tab.resize(width, height)
    tab.press("q")
    wait(1s)
    expect refund_notice(tab) == "4 repairs refunded from the 1960s, 1970s, 1980s and 1990s."
    screen = BoundingBox { x: 0.0, y: 0.0, width: F64(width), height: F64(height) }
    (shown, buttons) = (tab.bounding_boxes(notices()), tab.bounding_boxes(css("button")))
    expect not shown.is_empty() and not tab.overflows_horizontally(notices())
    for notice in shown {
      expect is_within(notice, screen) and not buttons.any(button => button.overlaps(notice))
    }

    wait(10s)
    expect tab.count(notices()) == 0 and tab.bounding_boxes(css("button")) == buttons
    tab.press("ctrl+z")
  }
}

test "refunds add up until five seconds pass without one, whatever else is pressed" {
  tab = open_tab("/")
  spell(tab, "bold")
  repair(tab, 3, 0, "x")
  repair(tab, 1, 0, "y")
  repair(tab, 0, 3, "t")
  expect refund_notice(tab) == "Repair refunded: that “D” no longer reaches the 1980s."
  wait(4s)
  spell(tab, "c")
  for target in ["Hint", css("#peg-2-0"), "Erase", "Start over"] { tab.click(target) }
  wait(4s)
  expect refund_notice(tab) == "2 repairs refunded from the 1960s and 1980s."
  wait(1s)
  expect refund_notice(tab) is none
}

test "Undo withdraws a refund, Redo tells it again, and another house has no notice" {
  set_time_limit(120s)
  tab = open_tab("/?house=11")
  type_over_three_repairs(tab)

  // PLANT's L, A and T each refunded a repair.
  for _ in 0..2 { tab.click("Undo") }
  expect refund_notice(tab) == "2 repairs refunded from the 1960s." and repairs_left(tab) == 2
  wait(5s)
  tab.click("Undo")
  expect refund_notice(tab) is none and repairs_left(tab) == 1
  for _ in 0..3 { tab.click("Redo") }
  expect refund_notice(tab) == "2 repairs refunded from the 1960s." and repairs_left(tab) == 3
  go_to_house(tab, 1)
  expect refund_notice(tab) is none
}

test "a repair is refunded when its letter goes, and Undo brings both back" {
  tab = open_tab("/")
  spell(tab, "bold")
  repair(tab, 1, 1, "a")
  pick(tab, 0, 0)
  spell(tab, "wi")
  expect repairs_left(tab) == 1 and refund_notice(tab) is none
  spell(tab, "n")
  expect tab.is_visible("Repair refunded: that “L” no longer reaches the 1960s.")
  expect walls(tab).starts_with("WIND WND") and repairs_left(tab) == 2
  tab.press("ctrl+z")
  expect walls(tab).starts_with("WILD WAD") and repairs_left(tab) == 1
  tab.click("Redo")
  expect walls(tab).starts_with("WIND WND") and tab.is_disabled("Redo")
}

test "each refund is told, but not a repair that's recarved or taken back" {
  tab = open_tab("/")
  spell(tab, "bold")
  repair(tab, 1, 1, "e")
  for key in ["i", "backspace", "a"] { tab.press(key) }
  repair(tab, 3, 1, "u")
  expect repairs_left(tab) == 0 and refund_notice(tab) is none
  repair(tab, 0, 2, "backspace")
  expect repairs_left(tab) == 2
    and refund_notice(tab) == "2 repairs refunded from the 1960s and 1980s."
}
