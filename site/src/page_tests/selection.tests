import random
import test_tabs { css, open_tab }
import ../accident { Letter }
import ../sign { Spot }
import ../street { house_at }
import ./helpers { pick, selected, spell, spell_on_tray, walls }

with test_tabs

test "Backspace takes letters down from the end, and stops at the start" {
  tab = open_tab("/")
  spell(tab, "bead")
  for _ in 0..2 { tab.press("backspace") }
  expect walls(tab).starts_with("BE__")
  for _ in 0..4 { tab.press("backspace") }
  spell(tab, "x")
  expect walls(tab).starts_with("X___")
}

test "the arrows move the selection and the focus, and stay inside the house" {
  tab = open_tab("/")
  for key in ["up", "left"] { tab.press(key) }
  expect selected(tab) == "1950s, letter 1: bare"
  for _ in 0..6 { tab.press("right") }
  tab.press("down")
  expect selected(tab) == "1960s, letter 3: bare"
  for _ in 0..6 { tab.press("down") }
  expect tab.is_focused("1990s, letter 3: bare")
}

test "a second first word is typed over the first, by keyboard or by tray" {
  tab = open_tab("/")
  if each(true, false) { spell(tab, "boldpoet") } else { spell_on_tray(tab, "BOLDPOET") }
  expect walls(tab) == "POET PET TEP TEPS STEPS" and selected(tab) == "1950s, letter 1: P"
}

test "Erase takes down the last letter straight after it's typed, and otherwise the selected one" {
  tab = open_tab("/")
  spell(tab, "bolx")
  tab.click("Erase")
  expect walls(tab).starts_with("BOL_") and selected(tab) == "1950s, letter 4: bare"
  spell(tab, "d")
  expect walls(tab).starts_with("BOLD")
  pick(tab, 0, 0)
  tab.click("Erase")
  expect walls(tab).starts_with("_OLD")
}

test "after an Undo or a hint, Erase takes down the selected letter" {
  tab = open_tab("/")
  spell(tab, "bolx")
  for target in ["Erase", "Undo"] { tab.click(target) }
  expect selected(tab) == "1950s, letter 1: B"
  tab.click("Erase")
  expect walls(tab).starts_with("_OLX")
  spell(tab, "bolx")
  tab.click("Hint")
  tab.click("Erase")
  expect walls(tab).starts_with("_OLX")
}

test "a letter goes on the selected peg, and the selection and the glow move on as they should" {
  set_time_limit(120s)
  chosen = each(2, 4)
  tab = open_tab("/?house={chosen}")
  var model = house_at(chosen).puzzle().fresh_game
  sizes = model.sign.history.sizes()
  last_peg = Spot { room: 0, peg: sizes[0] - 1 }
  var spot = Spot { room: 0, peg: 0 }, typed_at: Spot? = none
  var rng = random.new(chosen), wraps = 0, erased_after_wrap = 0, glows = 0
  for _ in 0..40 {
    follows_last_letter = typed_at.take() == last_peg
    by_tray = rng.chance(0.5) and not model.sign.is_lit()
    choice = rng.below(if follows_last_letter { 4 } else { 10 })
    if choice == 0 {
      if by_tray { tab.click("Erase") } else { tab.press("backspace") }
      if follows_last_letter {
        spot = last_peg
        erased_after_wrap += 1
      } else if spot.room == 0 and model.sign.peg(spot).found is none {
        spot.peg = max(spot.peg - 1, 0)
      }

      _ = model.put(spot, none)
    } else if choice == 1 {
      spot = Spot { room: if rng.chance(0.3) { 1 } else { 0 }, peg: rng.below(3) }
      pick(tab, spot.room, spot.peg)
    } else if choice == 2 {
      tab.press("right")
      spot.peg = min(spot.peg + 1, sizes[spot.room] - 1)
    } else {
      letter = Char("AEST"[rng.below(4)])
      if by_tray { tab.click("{letter}") } else { tab.press("{letter}".lower_ascii()) }
      _ = model.put(spot, Letter.of("{letter}"[0])) catch _ { [] }
      typed_at = spot
      if spot == last_peg { wraps += 1 }
      if spot.room == 0 { spot.peg = (spot.peg + 1) % sizes[0] }
    }

    expect tab.attribute(css(".peg[aria-pressed=true]"), "id") == "peg-{spot.room}-{spot.peg}"
    expect walls(tab) == model.sign.texts().join(" ")
    if not model.sign.is_lit() {
      glowing = tab.texts(css(".helpful")).sorted()
      expect glowing == model.helpful_letters(spot).map(it => "{Char(it)}").sorted()
      glows += glowing.size
    }
  }

  expect wraps > 1 and erased_after_wrap > 0 and glows > 0
}
