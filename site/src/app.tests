import test_tabs { css, open_tab }
import ./helpers { lit_rooms, selected, spell, walls }

with test_tabs

test "each letter ripples through the house as it's typed" {
  tab = open_tab("/")
  expect walls(tab) == "____ ___ ___ ___S S___S"
  spell(tab, "bo")
  expect walls(tab) == "BO__ B__ __B __BS S__BS"
  expect tab.count(css(".verdict")) == 0
  spell(tab, "ld")
  expect walls(tab) == "BOLD BLD DLB DLBS SDLBS"
}

test "only the rooms that show a word are lit" {
  tab = open_tab("/")
  spell(tab, "bead")
  expect walls(tab) == "BEAD BAD DAB DABS SDABS"
  expect lit_rooms(tab) == ["1950s", "1960s", "1970s", "1980s"]
  expect tab.texts(css(".verdict")) == ["a word", "a word", "a word", "a word", "not listed"]
}

test "Backspace takes letters down from the end, and stops at the start" {
  tab = open_tab("/")
  spell(tab, "bead")
  for _ in 0..2 { tab.press("backspace") }
  expect walls(tab).starts_with("BE__")
  for _ in 0..4 { tab.press("backspace") }
  spell(tab, "x")
  expect walls(tab).starts_with("X___")
}

test "digits, accents and the browser's own shortcuts hang nothing" {
  tab = open_tab("/")
  for key in ["7", "é", "ctrl+c", "alt+d", "enter"] { tab.press(key) }
  expect walls(tab).starts_with("____")
}

test "the arrows move the selection and the focus, and stay inside the house" {
  tab = open_tab("/")
  for key in ["up", "left"] { tab.press(key) }
  expect selected(tab) == "1950s, letter 1: bare"
  for _ in 0..6 { tab.press("right") }
  tab.press("down")
  expect selected(tab) == "1960s, letter 3: bare"
  for _ in 0..6 { tab.press("down") }
  expect tab.is_focused("1990s, letter 3: bare")
}
