import test_tabs { css, open_tab, wait }
import ../progress { Visit, Win }
import ./helpers {
  ask, celebrated_star, go_to_house, hint_count, lane_awards, light_with_one_repair, message, plot,
  repair, shared_text, spell, walls,
}
import ./sample_saves { store_visits }

with test_tabs

test "a win that beats par with a rare word earns the star, and is told so" {
  tab = open_tab("/?house=10")
  spell(tab, "eta")
  expect walls(tab) == "ETA EAT EATS SEATS SETS" and celebrated_star(tab) == "★ Gold star"
  expect message(tab)
    == "You lit the house with no repairs. That beats the game's best with everyday words!"
}

test "a win lights the house on the lane, and a star needs par" {
  tab = open_tab("/")
  light_with_one_repair(tab)
  expect message(tab) == "You lit the house with 1 repair. For a star, find a way with no repairs."
  expect tab.is_visible("Every light is on!") and tab.is_visible("POET › PET › TOP › TOPS › STOPS")
  tab.click("Houses")
  expect tab.texts(css(".plot.lit small")) == ["POET PET TOP TOPS STOPS"]
  expect tab.count(css(".plot")) == 12 and tab.count(css(".star")) == 0
}

test "a better win replaces the best, and a worse one doesn't" {
  set_time_limit(120s)
  tab = open_tab("/")
  light_with_one_repair(tab)
  tab.click("Play again")
  spell(tab, "beat")
  expect tab.is_visible("★ A perfect house! ★")
  tab.click("Play again")
  light_with_one_repair(tab)
  tab.click("Houses")
  expect tab.texts(css(".plot.lit small")) == ["BEAT BAT TAB TABS STABS"]
  expect tab.count(css(".star")) == 1
}

test "a star that was earned earlier isn't offered again" {
  tab = open_tab("/")
  spell(tab, "plot")
  tab.click("Play again")
  spell(tab, "poet")
  repair(tab, 1, 1, "o")
  expect message(tab) == "You lit the house with 1 repair. You already have this house's star."
}

test "a star that's earned with no hints is gold, and stays so" {
  set_time_limit(120s)
  tab = open_tab("/")
  spell(tab, "plot")
  expect celebrated_star(tab) == "★ Gold star"
  expect shared_text(tab).starts_with("I lit Rose Cottage with no repairs and no hints.")
  tab.click("Play again")
  expect ask(tab) == "Try a first word that begins with A." and hint_count(tab) is none
  tab.reload()
  expect lane_awards(tab) == ["★ Gold star"]
}

test "a star that's earned after a hint is silver, and a screen reader is told" {
  set_time_limit(120s)
  tab = open_tab("/")
  tab.click("Hint")
  spell(tab, "plot")
  expect celebrated_star(tab) == "★ Silver star"
  expect shared_text(tab).starts_with("I lit Rose Cottage with no repairs and 1 hint. Can you? ")
  for label in ["Play again", "Hint", "Hint", "Houses"] { tab.click(label) }
  name = tab.name_of(plot(1))
  expect name.contains("Silver star") and name.ends_with("1 hint")
}

test "a hint in a tab that hasn't yet heard of a gold star leaves it gold" {
  tab = open_tab("/")
  best = Win { words: ["PLOT", "POT", "TOP", "TOPS", "STOPS"], repairs: 0, has_star: true }
  store_visits(tab, [(1, Visit { best })], is_heard: false)
  tab.click("Hint")
  tab.reload()
  expect lane_awards(tab) == ["★ Gold star"]
}

test "the bulb warns just while a hint would cost the gold" {
  set_time_limit(120s)
  tab = open_tab("/")
  tab.hover("Hint")
  wait(1s)
  expect tab.is_visible("Hint. Taking one costs this house's gold star.")
  expect tab.attribute("Hint", "aria-description") == "Taking one costs this house's gold star."
  spell(tab, each("?", "plotx"))
  expect tab.attribute("Hint", "data-tip") == "Hint"
  expect tab.attribute("Hint", "aria-description") is none
}

// A new word list can light walls that were saved unlit, or give them a par that they meet.
test "a house that opens lit keeps that win and its star, though no move is made" {
  set_time_limit(120s)
  win = Win { words: ["BEAT", "BAT", "TAB", "TABS", "STABS"], repairs: 0, has_star: false }
  tab = open_tab("/?house=2")
  store_visits(tab, [(1, Visit { walls: ["BEAT"], best: each(none, some(win)) })])
  if each(true, false) { tab.visit("/?house=1") } else { go_to_house(tab, 1) }
  expect tab.is_visible("★ A perfect house! ★")
  for label in ["Play again", "Houses"] { tab.click(label) }
  expect tab.texts(css(".plot.lit small")) == ["BEAT BAT TAB TABS STABS"]
  expect tab.count(css(".star")) == 1
}
