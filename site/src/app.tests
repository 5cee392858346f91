import test_tabs { BrowserTab, css, open_tab }
import ./helpers { lit_rooms, repair, selected, spell, walls }

with test_tabs

test "each letter ripples through the house as it's typed" {
  tab = open_tab("/")
  expect walls(tab) == "____ ___ ___ ___S S___S"
  spell(tab, "bo")
  expect walls(tab) == "BO__ B__ __B __BS S__BS"
  expect tab.count(css(".verdict")) == 0
  spell(tab, "ld")
  expect walls(tab) == "BOLD BLD DLB DLBS SDLBS"
}

test "only the rooms that show a word are lit" {
  tab = open_tab("/")
  spell(tab, "bead")
  expect walls(tab) == "BEAD BAD DAB DABS SDABS"
  expect lit_rooms(tab) == ["1950s", "1960s", "1970s", "1980s"]
  expect tab.texts(css(".verdict")) == ["a word", "a word", "a word", "a word", "not listed"]
}

test "Backspace takes letters down from the end, and stops at the start" {
  tab = open_tab("/")
  spell(tab, "bead")
  for _ in 0..2 { tab.press("backspace") }
  expect walls(tab).starts_with("BE__")
  for _ in 0..4 { tab.press("backspace") }
  spell(tab, "x")
  expect walls(tab).starts_with("X___")
}

test "digits, accents and the browser's own shortcuts hang nothing" {
  tab = open_tab("/")
  for key in ["7", "é", "ctrl+c", "alt+d", "enter"] { tab.press(key) }
  expect walls(tab).starts_with("____")
}

test "the arrows move the selection and the focus, and stay inside the house" {
  tab = open_tab("/")
  for key in ["up", "left"] { tab.press(key) }
  expect selected(tab) == "1950s, letter 1: bare"
  for _ in 0..6 { tab.press("right") }
  tab.press("down")
  expect selected(tab) == "1960s, letter 3: bare"
  for _ in 0..6 { tab.press("down") }
  expect tab.is_focused("1990s, letter 3: bare")
}

test "each accident is described, and its threads join the pegs that a letter moves between" {
  tab = open_tab("/")
  expect tab.texts(css(".effect"))
    == ["2nd letter falls off", "1st and 3rd swap", "S added at the end", "S added in front"]

  // Four pegs are at -102, -34, 34 and 102, and three are at -68, 0 and 68.
  expect thread(tab, 1, 1) == "M-102 -22V-4C-102 22 -68 18 -68 44V48"
  expect thread(tab, 1, 2) == "M-34 -22V2"
  expect thread(tab, 1, 3) == "M34 -22V-4C34 22 0 18 0 44V48"
  expect thread(tab, 2, 1) == "M-68 -22V-4C-68 22 68 18 68 44V48"
  expect tab.attribute(css(".floor:nth-child(4) .addition"), "transform") == "translate(-136 19)"
}

fn thread(tab: BrowserTab, floor: Int, letter: Int) -> Text? {
  tab.attribute(css(".floor:nth-child({floor}) .thread:nth-child({letter})"), "d")
}

test "the house lights up only while all five walls are words" {
  tab = open_tab("/")
  spell(tab, "poet")
  repair(tab, 2, 1, "i")
  expect lit_rooms(tab).size == 4 and tab.count(css(".roof.lit, .firework")) == 0
  tab.press("o")
  expect walls(tab) == "POET PET TOP TOPS STOPS"
  expect tab.count(css(".roof.lit")) == 1 and tab.count(css(".firework")) > 0
  repair(tab, 0, 1, "x")
  expect lit_rooms(tab).size == 4 and tab.count(css(".roof.lit, .firework")) == 0
}

test "the rules open and close" {
  tab = open_tab("/")
  tab.click("How to play")
  for words in ["the repair is refunded", "a hint's next step", "gold", "silver"] {
    expect tab.has_text(css("dialog"), words)
  }

  tab.click("Close")
  expect tab.count(css("dialog")) == 0
}

fn drawn(tab: BrowserTab, inside: Str) -> Text? { tab.attribute(css("{inside} .face"), "d") }

test "the wood that's drawn is the letter after any repair, or the one that fell" {
  (letter_l, letter_t) = ("M18 12V59H46", "M12 12H48M30 12V59")
  tab = open_tab("/")
  spell(tab, "blob")
  repair(tab, 1, 2, "t")
  expect drawn(tab, "#peg-0-1") == letter_l and drawn(tab, ".fallen") == letter_l
  expect drawn(tab, "#peg-1-2") == letter_t and drawn(tab, "#peg-4-1") == letter_t
}

test "a letter keeps its color, and the selected letter's thread is the one highlighted" {
  green = "#4aa345"
  tab = open_tab("/")
  tab.click("1970s, letter 2: bare")
  for id in ["0-2", "1-1", "2-1", "3-1", "4-2"] {
    expect tab.count(css("#peg-{id}[style*='{green}']")) == 1
  }

  expect tab.count(css(".traced")) == 4 and tab.count(css(".traced[style*='{green}']")) == 4
}
