import test_tabs { css, open_tab }
import ../progress { Visit }
import ./helpers { lane_awards, look_at_lane, repair, repairs_left, roof, spell, walls }
import ./sample_saves { save_from_before_hints, store_text, store_visits }

with test_tabs

test "a reload keeps the letters and the repairs" {
  tab = open_tab("/")
  spell(tab, "bol")
  repair(tab, 2, 1, "a")
  tab.reload()
  expect walls(tab) == "BOL_ BL_ _AB _ABS S_ABS" and repairs_left(tab) == 1
}

test "Undo, Redo and Start over are saved too" {
  set_time_limit(120s)
  tab = open_tab("/")
  spell(tab, "bo")
  other = open_tab("/")
  for (label, first_wall) in [("Undo", "B___"), ("Redo", "BO__"), ("Start over", "____")] {
    tab.click(label)
    expect walls(other).starts_with(first_wall)
  }
}

test "a win and its star outlast starting over, another tab's moves and a reload" {
  set_time_limit(120s)
  (tab, elsewhere) = (open_tab("/"), open_tab("/?house=2"))
  for (here, there) in [("be", "p"), ("at", "a")] {
    spell(tab, here)
    spell(elsewhere, there)
  }

  tab.click("Play again")
  elsewhere.reload()
  expect walls(elsewhere).starts_with("PA_")
  elsewhere.click("Houses")
  expect elsewhere.texts(css(".plot.lit small")) == ["BEAT BAT TAB TABS STABS"]
  expect elsewhere.count(css(".star")) == 1
}

test "tabs share a house's walls, and leave other houses alone" {
  set_time_limit(120s)
  (first, second, elsewhere) = (open_tab("/"), open_tab("/"), open_tab("/?house=2"))
  spell(elsewhere, "p")
  spell(first, "bold")
  repair(second, 1, 1, "a")
  expect walls(first).starts_with("BOLD BAD") and first.is_disabled("Undo")
  expect walls(elsewhere).starts_with("P__") and elsewhere.is_enabled("Undo")
}

// The other tests encode their saves, so they wouldn't notice if a field's saved name changed.
test "a save in today's form opens, and a field that it lacks has its default" {
  tab = open_tab("/")
  store_text(
    tab,
    `{"visits":[[1,{"walls":["BOLD"]}],[500,{"is_removed":true}],[13,{}],[77,{"hints":5}]]}`,
  )
  tab.reload()
  expect roof(tab).number == 1 and walls(tab).starts_with("BOLD ")
  expect look_at_lane(tab) == ["13", "77"] and lane_awards(tab) == ["5 hints"]
}

test "a star that was saved before hints were counted is gold" {
  tab = open_tab("/")
  store_text(tab, save_from_before_hints)
  tab.reload()
  expect lane_awards(tab) == ["★ Gold star"]
}

// A new word list can lower a house's allowance.
test "a save with too many repairs keeps its word, and the oldest repairs that are allowed" {
  tab = open_tab("/")
  store_visits(tab, [(1, Visit { walls: ["BOLD", "BAT"] })])
  tab.reload()
  expect walls(tab).starts_with("BOLD BAT")
  store_visits(tab, [(1, Visit { walls: ["BOLD", "CAT"] })])
  tab.reload()
  expect walls(tab) == "BOLD CAD DAC DACS SDACS" and repairs_left(tab) == 0
}

test "the game goes on when nothing can be saved" {
  tab = open_tab("/")
  tab.set_storage_full(true)
  spell(tab, "bold")
  expect walls(tab).starts_with("BOLD")
}

test "muting is remembered" {
  tab = open_tab("/")
  tab.click("Mute")
  tab.reload()
  tab.click("Unmute")
  expect tab.is_visible("Mute")
}
