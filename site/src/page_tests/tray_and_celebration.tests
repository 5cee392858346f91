import test_tabs { css, open_tab }
import ../helpers { celebrated_star, panel, pick, repair, selected, spell, walls }
import ../progress { Visit }
import ../sample_saves { store_visits }

with test_tabs

test "a word that's typed over a lit house leaves its tray, and a tapped last letter doesn't" {
  set_time_limit(120s)
  tab = open_tab("/")
  spell(tab, "plot")
  pick(tab, 0, 0)
  spell(tab, "plot")
  expect panel(tab) == :tray_with_done and selected(tab) == "1950s, letter 1: P"
  pick(tab, 0, 3)
  tab.click("T")
  expect panel(tab) == :celebration
}

test "a repair that keeps the house lit keeps its tray, and so do Undo and Redo" {
  set_time_limit(120s)
  tab = open_tab("/")
  spell(tab, "plot")
  tab.click("1990s, letter 3: O")
  for (label, last_wall) in [("E", "STEPS"), ("Undo", "STOPS"), ("Redo", "STEPS")] {
    tab.click(label)
    expect walls(tab) == "PLOT POT TOP TOPS {last_wall}" and panel(tab) == :tray_with_done
  }

  tab.click("Done")
  expect tab.is_visible("Every light is on!") and celebrated_star(tab) == "★ Gold star"
  expect not tab.is_visible("★ A perfect house! ★")
}

test "another tab's change to a lit house brings back the celebration" {
  set_time_limit(120s)
  tab = open_tab("/")
  spell(tab, "plot")
  tab.click("1970s, letter 2: O")
  expect panel(tab) == :tray_with_done
  repair(open_tab("/?house=1"), 4, 2, "e")
  expect walls(tab) == "PLOT POT TOP TOPS STEPS" and panel(tab) == :celebration
  expect selected(tab) == "1950s, letter 1: P" and tab.is_disabled("Undo")
}

test "undoing Play again brings back the celebration, and redoing it the tray" {
  set_time_limit(120s)
  tab = open_tab("/")
  spell(tab, "beat")
  tab.click("Play again")
  tab.press_in(css("#peg-0-0"), "ctrl+z")
  expect walls(tab) == "BEAT BAT TAB TABS STABS" and panel(tab) == :celebration
  expect celebrated_star(tab) == "★ Gold star"
  tab.press("ctrl+shift+z")
  expect walls(tab).starts_with("____ ") and panel(tab) == :tray
}

test "an unfinished word keeps the tray, even if saving it brings in another tab's lit walls" {
  tab = open_tab("/")
  store_visits(tab, [(1, Visit { walls: ["PLAN"] })], is_heard: false)
  tab.click("S")
  expect walls(tab) == "PLAN PAN NAP NAPS SNAPS" and panel(tab) == :tray_with_done
}
