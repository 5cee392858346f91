import test_tabs { BoundingBox, BrowserTab, css, wait }
import ./helpers { is_within, open_on_phone, pick, repair, repairs_left, spell, walls }

with test_tabs

// Whatever tells of a refund, wherever it's drawn.
fn notices() -> Text { css("p, .toast", showing: "refunded") }

// This is house 11, which allows three repairs.
fn type_over_three_repairs(tab: BrowserTab) {
  spell(tab, "abuse")
  for index, letter in ["c", "r", "i"] { repair(tab, 1, index + 1, letter) }
  pick(tab, 0, 0)
  spell(tab, "plant")
}

test "while three refunds are told, a tap on any peg selects it" {
  set_time_limit(120s)
  (width, height) = each((390, 800), (375, 600), (1366, 660))
  tab = open_on_phone(11, width, height: height)
  type_over_three_repairs(tab)
  expect walls(tab) == "PLANT PLATN LPATN LPAN SLPAN" and repairs_left(tab) == 3
  for room, size in [5, 5, 5, 4, 5] {
    for peg in 0..size {
      tab.tap(css("#peg-{room}-{peg}"))
      expect tab.attribute(css("#peg-{room}-{peg}"), "aria-pressed") == "true"
    }
  }

  expect tab.has_text(css("body"), "refunded")
}

// Four decades make the longest notice.
test "on any screen, a refund's notice is in view, and neither covers nor shifts a button" {
  set_time_limit(120s)
  tab = open_on_phone(588, 375)
  spell(tab, "abuse")
  for (room, peg, letter) in [(1, 0, "w"), (2, 1, "x"), (3, 1, "y"), (4, 0, "z")] {
    repair(tab, room, peg, letter)
  }

  pick(tab, 0, 0)
  phones = [(320, 568), (375, 600), (390, 800), (568, 320), (667, 375), (932, 430)]
  for (width, height) in phones[..] + [(768, 1024), (1366, 660)] {
    tab.resize(width, height)
    tab.press("q")
    wait(1s)
    screen = BoundingBox { x: 0.0, y: 0.0, width: F64(width), height: F64(height) }
    (told, buttons) = (tab.bounding_boxes(notices()), tab.bounding_boxes(css("button")))
    expect not told.is_empty() and not tab.overflows_horizontally(notices())
    for notice in told {
      expect is_within(notice, screen) and not buttons.any(button => button.overlaps(notice))
    }

    wait(10s)
    expect tab.count(notices()) == 0 and tab.bounding_boxes(css("button")) == buttons
    tab.press("ctrl+z")
  }
}
