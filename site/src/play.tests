import test_tabs { css, open_tab }
import ./helpers { repair, repairs_left, spell, walls }

with test_tabs

test "a reload keeps the letters and the repairs" {
  tab = open_tab("/")
  spell(tab, "bol")
  repair(tab, 2, 1, "a")
  tab.reload()
  expect walls(tab) == "BOL_ BL_ _AB _ABS S_ABS" and repairs_left(tab) == 1
}

test "the address chooses the house, and a bad one gives the last house played" {
  set_time_limit(120s)
  tab = open_tab("/?house=2")
  spell(tab, "pan")
  for address in ["/", "/?house=0", "/?house=-3", "/?house=two", "/?house=100000"] {
    tab.visit(address)
    expect tab.texts(css(".roof text")) == ["No. 2", "The Nook"]
    expect walls(tab) == "PAN SPAN SPA SPAS SAPS"
  }
}

test "a save with too many repairs is ignored" {
  tab = open_tab("/")
  tab.store(:local, "progress", `{"visits":[[1,{"walls":["BOLD","BAT"]}]]}`)
  tab.reload()
  expect walls(tab).starts_with("BOLD BAT")
  tab.store(:local, "progress", `{"visits":[[1,{"walls":["BOLD","CAT"]}]]}`)
  tab.reload()
  expect walls(tab).starts_with("____") and repairs_left(tab) == 2
}

test "tabs share a house's walls, and leave other houses alone" {
  set_time_limit(120s)
  (first, second, elsewhere) = (open_tab("/"), open_tab("/"), open_tab("/?house=2"))
  spell(elsewhere, "p")
  spell(first, "bold")
  repair(second, 1, 1, "a")
  expect walls(first).starts_with("BOLD BAD") and first.is_disabled("Undo")
  expect walls(elsewhere).starts_with("P__") and elsewhere.is_enabled("Undo")
}

test "the game goes on when nothing can be saved" {
  tab = open_tab("/")
  tab.set_storage_full(true)
  spell(tab, "bold")
  expect walls(tab).starts_with("BOLD")
}

test "muting is remembered" {
  tab = open_tab("/")
  tab.click("Mute")
  tab.reload()
  tab.click("Unmute")
  expect tab.is_visible("Mute")
}

test "clicking and typing at random never breaks the page" {
  set_time_limit(120s)
  tab = open_tab("/")
  spell(tab, "poet")
  tab.run_random_steps(80)
}
