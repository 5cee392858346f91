import random
import test_tabs { BrowserTab, css, open_tab }
import ../progress { Visit }
import ./helpers {
  celebrated_star, go_to_house, lane_awards, open_on_phone, panel, pick, plot, repair, selected,
  spell, spell_on_tray, walls,
}
import ./sample_saves { store_visits, stored_progress }

with test_tabs

test "a word that's typed over a lit house leaves its tray, and a tapped last letter doesn't" {
  set_time_limit(120s)
  tab = open_tab("/")
  spell(tab, "plot")
  pick(tab, 0, 0)
  spell(tab, "plot")
  expect panel(tab) == :tray_with_done and selected(tab) == "1950s, letter 1: P"
  pick(tab, 0, 3)
  tab.click("T")
  expect panel(tab) == :celebration
}

test "a repair that keeps the house lit keeps its tray, and so do Undo and Redo" {
  set_time_limit(120s)
  tab = open_tab("/")
  spell(tab, "plot")
  tab.click("1990s, letter 3: O")
  for (label, last_wall) in [("E", "STEPS"), ("Undo", "STOPS"), ("Redo", "STEPS")] {
    tab.click(label)
    expect walls(tab) == "PLOT POT TOP TOPS {last_wall}" and panel(tab) == :tray_with_done
  }

  tab.click("Done")
  expect tab.is_visible("Every light is on!") and celebrated_star(tab) == "★ Gold star"
  expect not tab.is_visible("★ A perfect house! ★")
}

test "another tab's change to a lit house brings back the celebration" {
  set_time_limit(120s)
  tab = open_tab("/")
  spell(tab, "plot")
  tab.click("1970s, letter 2: O")
  expect panel(tab) == :tray_with_done
  repair(open_tab("/?house=1"), 4, 2, "e")
  expect walls(tab) == "PLOT POT TOP TOPS STEPS" and panel(tab) == :celebration
  expect selected(tab) == "1950s, letter 1: P" and tab.is_disabled("Undo")
}

test "undoing Play again brings back the celebration, and redoing it the tray" {
  set_time_limit(120s)
  tab = open_tab("/")
  spell(tab, "beat")
  tab.click("Play again")
  tab.press_in(css("#peg-0-0"), "ctrl+z")
  expect walls(tab) == "BEAT BAT TAB TABS STABS" and panel(tab) == :celebration
  expect celebrated_star(tab) == "★ Gold star"
  tab.press("ctrl+shift+z")
  expect walls(tab).starts_with("____ ") and panel(tab) == :tray
}

test "an unfinished word keeps the tray, even if saving it brings in another tab's lit walls" {
  tab = open_tab("/")
  store_visits(tab, [(1, Visit { walls: ["PLAN"] })], is_heard: false)
  tab.click("S")
  expect walls(tab) == "PLAN PAN NAP NAPS SNAPS" and panel(tab) == :tray_with_done
}

test "a touch player can change a lit house, and keeps the win" {
  set_time_limit(120s)
  tab = open_on_phone(1, 375, height: 600)
  spell_on_tray(tab, "PLOT")
  expect panel(tab) == :celebration
  tab.tap(css("#peg-0-0"))
  tab.tap("S")
  expect walls(tab) == "SLOT SOT TOS TOSS STOSS" and tab.count(css(".house.lit")) == 0
  tab.tap("Houses")
  expect tab.name_of(plot(1)).contains("Gold star")
}

test "the tray stays over a lit house until Done, a new win or another house" {
  set_time_limit(120s)
  tab = open_tab("/")
  spell(tab, "plot")
  pick(tab, 0, 0)
  spell_on_tray(tab, "PL")
  expect tab.count(css(".house.lit")) == 1 and panel(tab) == :tray_with_done
  tab.click("Done")
  expect panel(tab) == :celebration and tab.is_visible("Play again") and tab.is_visible("Share")

  pick(tab, 0, 3)
  spell_on_tray(tab, "XPLOT")
  expect panel(tab) == :celebration

  pick(tab, 4, 0)
  for number in [2, 1] { go_to_house(tab, number) }
  expect panel(tab) == :celebration
}

fn after_tapping(letters: Str) -> BrowserTab {
  tab = open_on_phone(1, 375, height: 600)
  spell_on_tray(tab, letters)
  tab
}

test "a word that lights the house on the way can be tapped out to its end" {
  set_time_limit(120s)
  tab = after_tapping("SEATB")
  expect walls(tab) == "BEAT BAT TAB TABS STABS" and tab.count(css(".room.lit")) == 5
  expect panel(tab) == :tray_with_done and selected(tab) == "1950s, letter 2: E"
  spell_on_tray(tab, "EAM")
  expect walls(tab) == "BEAM BAM MAB MABS SMABS" and tab.address() == "/?house=1"
  expect lane_awards(tab) == ["★ Gold star"]
  tab.tap("Undo")
  expect walls(tab) == "BEAT BAT TAB TABS STABS"
}

test "the celebration waits for a tapped word's last letter" {
  set_time_limit(120s)
  tab = after_tapping("SLOT")
  for letter in ["P", "L"] {
    tab.tap(letter)
    expect walls(tab).starts_with("PLOT") and panel(tab) == :tray_with_done
  }

  tab.tap("A")
  expect panel(tab) == :tray
  tab.tap("N")
  expect walls(tab) == "PLAN PAN NAP NAPS SNAPS" and celebrated_star(tab) == "★ Gold star"
}

test "a star that's earned partway is celebrated after Done, the last letter or a reload" {
  set_time_limit(120s)
  tab = after_tapping("SEATB")
  expect panel(tab) == :tray_with_done
  match each("Done", "the last letter", "a reload") {
    "Done" => tab.tap("Done")
    "a reload" => tab.reload()
    else => spell_on_tray(tab, "EAT")
  }

  expect celebrated_star(tab) == "★ Gold star"
}

test "a typed letter or a tapped repair that lights the house is celebrated at once" {
  set_time_limit(120s)
  tab = open_on_phone(1, 375, height: 600)
  if each(true, false) {
    spell(tab, "seatb")
  } else {
    spell_on_tray(tab, "BEAM")
    for target in ["1960s, letter 3: M", "T"] { tab.tap(target) }
  }

  expect panel(tab) == :celebration
}

// Each of these houses is lit by its word with no repairs, which earns its star.
test "whatever is tapped out over whatever, only the last letter takes the tray away" {
  set_time_limit(120s)
  (house, word) = each((1, "PLOT"), (2, "PAN"))
  seed = each(1, 2, 3)
  tab = open_tab("/?house={house}")
  var rng = random.new(seed), has_won = false, lit_partway = 0, lit_at_end = 0
  var wall: Text = word.replace(word[seed - 1..seed], "X")
  spell(tab, wall.lower_ascii())
  for _ in 0..8 {
    start = if rng.chance(0.7) { 0 } else { rng.below(word.size) }
    pick(tab, 0, start)
    for peg in start..word.size {
      letter = if rng.chance(0.8) { word[peg..peg + 1] } else { "X" }
      tab.click(letter)
      wall = "{wall[..peg]}{letter}{wall[peg + 1..]}"
      is_lit = wall == word
      if not is_lit {
        expect panel(tab) == :tray
      } else if peg < word.size - 1 {
        expect panel(tab) == :tray_with_done
        lit_partway += 1
      } else {
        expect panel(tab) == :celebration
        lit_at_end += 1
      }

      has_won = has_won or is_lit
      expect stored_progress(tab).visit(house).has_star() == has_won
    }
  }

  expect walls(tab).starts_with(wall) and lit_partway > 0 and lit_at_end > 0
}

test "Enter after a winning word leaves the celebration, and still presses other buttons" {
  set_time_limit(120s)
  tab = open_tab("/")
  spell(tab, "beat")
  for _ in 0..2 {
    tab.press("enter")
    expect celebrated_star(tab) == "★ Gold star" and walls(tab) == "BEAT BAT TAB TABS STABS"
  }

  tab.press("space")
  expect panel(tab) == :tray_with_done
  tab.press_in("Done", "enter")
  expect panel(tab) == :celebration
  tab.press_in("Next house", "enter")
  expect tab.address() == "/?house=2"
}

test "however the celebration came, a key that isn't the game's changes nothing" {
  set_time_limit(120s)
  tab = open_tab("/")
  ways: List<List<Text>> = [
    ["b", "e", "a", "t"],
    ["s", "e", "a", "t", "b"],
    ["p", "o", "e", "t", "down", "right", "o"],
    ["p", "l", "o", "t", "x", "ctrl+z"],
    ["p", "l", "o", "t", "down", "down"],
  ]
  for key in ways[each(0..ways.size)] { tab.press(key) }
  expect panel(tab) == :celebration
  (screen, peg) = (tab.screen(), selected(tab))
  for key in ["enter", "shift+enter", "ctrl+enter", "alt+enter", "escape", "7", "."] {
    tab.press(key)
    expect tab.screen() == screen and selected(tab) == peg
  }
}

test "after a winning word and Enter, Erase still takes down its last letter" {
  tab = open_tab("/")
  for key in ["b", "e", "a", "t", "enter", "backspace"] { tab.press(key) }
  expect walls(tab).starts_with("BEA_")
}
