import test_tabs { BrowserTab, css, open_tab }
import ./helpers { repair, spell }

with test_tabs

test "each accident is described, and its threads join the pegs that a letter moves between" {
  tab = open_tab("/")
  expect tab.texts(css(".effect"))
    == ["2nd letter falls off", "1st and 3rd swap", "S added at the end", "S added in front"]

  // Four pegs are at -102, -34, 34 and 102, and three are at -68, 0 and 68.
  expect thread(tab, 1, 1) == "M-102 -22V-4C-102 22 -68 18 -68 44V48"
  expect thread(tab, 1, 2) == "M-34 -22V2"
  expect thread(tab, 1, 3) == "M34 -22V-4C34 22 0 18 0 44V48"
  expect thread(tab, 2, 1) == "M-68 -22V-4C-68 22 68 18 68 44V48"
  expect tab.attribute(css(".floor:nth-child(4) .addition"), "transform") == "translate(-136 19)"
}

fn thread(tab: BrowserTab, floor: Int, letter: Int) -> Text? {
  tab.attribute(css(".floor:nth-child({floor}) .thread:nth-child({letter})"), "d")
}

fn drawn(tab: BrowserTab, inside: Str) -> Text? { tab.attribute(css("{inside} .face"), "d") }

test "the wood that's drawn is the letter after any repair, or the one that fell" {
  (letter_l, letter_t) = ("M18 12V59H46", "M12 12H48M30 12V59")
  tab = open_tab("/")
  spell(tab, "blob")
  repair(tab, 1, 2, "t")
  expect drawn(tab, "#peg-0-1") == letter_l and drawn(tab, ".fallen") == letter_l
  expect drawn(tab, "#peg-1-2") == letter_t and drawn(tab, "#peg-4-1") == letter_t
}

test "a letter keeps its color, and the selected letter's thread is the one highlighted" {
  green = "#4aa345"
  tab = open_tab("/")
  tab.click("1970s, letter 2: bare")
  for id in ["0-2", "1-1", "2-1", "3-1", "4-2"] {
    expect tab.count(css("#peg-{id}[style*='{green}']")) == 1
  }

  expect tab.count(css(".traced")) == 4 and tab.count(css(".traced[style*='{green}']")) == 4
}
