import test_tabs { BrowserTab, css }
import ./helpers { open_on_phone, pick, repair, repairs_left, spell, walls }

with test_tabs

// This is house 11, which allows three repairs.
fn type_over_three_repairs(tab: BrowserTab) {
  spell(tab, "abuse")
  for index, letter in ["c", "r", "i"] { repair(tab, 1, index + 1, letter) }
  pick(tab, 0, 0)
  spell(tab, "plant")
}

test "while three refunds are told, a tap on any peg selects it" {
  set_time_limit(120s)
  (width, height) = each((390, 800), (375, 600), (1366, 660))
  tab = open_on_phone(11, width, height: height)
  type_over_three_repairs(tab)
  expect walls(tab) == "PLANT PLATN LPATN LPAN SLPAN" and repairs_left(tab) == 3
  for room, size in [5, 5, 5, 4, 5] {
    for peg in 0..size {
      tab.tap(css("#peg-{room}-{peg}"))
      expect tab.attribute(css("#peg-{room}-{peg}"), "aria-pressed") == "true"
    }
  }

  expect tab.has_text(css("body"), "refunded")
}
