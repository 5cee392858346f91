import test_tabs { BrowserTab, css, open_tab, wait }
import ./helpers {
  Roof, ask, celebrated_star, go_to_house, hint_count, lane_awards, message, plot, repair, roof,
  selected, shared_text, spell, walls,
}
import ./progress { Win }
import ./sample_saves { save_from_before_hints, store_text, store_visits }

with test_tabs

fn light_with_one_repair(tab: BrowserTab) {
  spell(tab, "poet")
  repair(tab, 2, 1, "o")
}

test "a win lights the house on the lane, and a star needs par" {
  tab = open_tab("/")
  light_with_one_repair(tab)
  expect message(tab) == "You lit the house with 1 repair. For a star, find a way with no repairs."
  expect tab.is_visible("Every light is on!") and tab.is_visible("POET › PET › TOP › TOPS › STOPS")
  tab.click("Houses")
  expect tab.texts(css(".plot.lit small")) == ["POET PET TOP TOPS STOPS"]
  expect tab.count(css(".plot")) == 12 and tab.count(css(".star")) == 0
}

test "a star that was earned earlier isn't offered again" {
  tab = open_tab("/")
  spell(tab, "plot")
  tab.click("Play again")
  spell(tab, "poet")
  repair(tab, 1, 1, "o")
  expect message(tab) == "You lit the house with 1 repair. You already have this house's star."
}

test "a star that's earned with no hints is gold, and stays so" {
  set_time_limit(120s)
  tab = open_tab("/")
  spell(tab, "plot")
  expect celebrated_star(tab) == "★ Gold star"
  expect shared_text(tab).starts_with("I lit Rose Cottage with no repairs and no hints.")
  tab.click("Play again")
  expect ask(tab) == "Try a first word that begins with A." and hint_count(tab) is none
  tab.reload()
  expect lane_awards(tab) == ["★ Gold star"]
}

test "a star that's earned after a hint is silver, and a screen reader is told" {
  set_time_limit(120s)
  tab = open_tab("/")
  tab.click("Hint")
  spell(tab, "plot")
  expect celebrated_star(tab) == "★ Silver star"
  expect shared_text(tab).starts_with("I lit Rose Cottage with no repairs and 1 hint. Can you? ")
  for label in ["Play again", "Hint", "Hint", "Houses"] { tab.click(label) }
  name = tab.name_of(plot(1))
  expect name.contains("Silver star") and name.ends_with("1 hint")
}

test "a star that was saved before hints were counted is gold" {
  tab = open_tab("/")
  store_text(tab, save_from_before_hints)
  tab.reload()
  expect lane_awards(tab) == ["★ Gold star"]
}

test "a hint in a tab that hasn't yet heard of a gold star leaves it gold" {
  tab = open_tab("/")
  best = Win { words: ["PLOT", "POT", "TOP", "TOPS", "STOPS"], repairs: 0, has_star: true }
  store_visits(tab, [(1, Visit { best })], is_heard: false)
  tab.click("Hint")
  tab.reload()
  expect lane_awards(tab) == ["★ Gold star"]
}

test "the bulb warns just while a hint would cost the gold" {
  set_time_limit(120s)
  tab = open_tab("/")
  tab.hover("Hint")
  wait(1s)
  expect tab.is_visible("Hint. Taking one costs this house's gold star.")
  expect tab.attribute("Hint", "aria-description") == "Taking one costs this house's gold star."
  spell(tab, each("?", "plotx"))
  expect tab.attribute("Hint", "data-tip") == "Hint"
  expect tab.attribute("Hint", "aria-description") is none
}

test "a better win replaces the best, and a worse one doesn't" {
  set_time_limit(120s)
  tab = open_tab("/")
  light_with_one_repair(tab)
  tab.click("Play again")
  spell(tab, "beat")
  expect tab.is_visible("★ A perfect house! ★")
  tab.click("Play again")
  light_with_one_repair(tab)
  tab.click("Houses")
  expect tab.texts(css(".plot.lit small")) == ["BEAT BAT TAB TABS STABS"]
  expect tab.count(css(".star")) == 1
}

test "the next house starts afresh, and the last one is as it was left" {
  tab = open_tab("/")
  spell(tab, "beat")
  tab.click("Next house")
  expect roof(tab) == Roof { number: 2, name: "The Nook" } and tab.address() == "/?house=2"
  expect walls(tab) == "___ S___ S__ S__S S__S"
  expect tab.is_disabled("Undo") and selected(tab) == "1950s, letter 1: bare"
  spell(tab, "p")
  expect walls(tab).starts_with("P__")
  go_to_house(tab, 1)
  expect walls(tab) == "BEAT BAT TAB TABS STABS"
}

test "Houses marks the house that's open, and no other" {
  number = each(1, 2, 9)
  tab = open_tab("/?house={number}")
  tab.click("Houses")
  expect tab.texts(css(".plot[aria-current] text")) == ["{number}"]
}

test "choosing the house that's already open leaves Start over to be undone" {
  tab = open_tab("/")
  spell(tab, "bol")
  tab.click("Start over")
  go_to_house(tab, 1)
  tab.click("Undo")
  expect walls(tab).starts_with("BOL_")
}

test "typing while the lane is open leaves the walls alone" {
  tab = open_tab("/")
  tab.click("Houses")
  spell(tab, "x")
  tab.press("escape")
  spell(tab, "b")
  expect walls(tab).starts_with("B___")
}

test "today's house changes overnight, and joins the lane once it's been played" {
  set_time_limit(120s)
  tab = open_tab("/")
  for label in ["Houses", "Today's house", "A", "Houses"] { tab.click(label) }
  today = roof(tab)
  expect tab.count(css(".plot")) == 13
  tab.click("Any house")
  expect roof(tab) != today
  for label in ["Houses", "Today's house"] { tab.click(label) }
  expect roof(tab) == today and walls(tab).starts_with("A_")
  wait(24h)
  for label in ["Houses", "Today's house"] { tab.click(label) }
  expect roof(tab) != today
}

test "sharing copies a link to the house, without its words" {
  tab = open_tab("/")
  light_with_one_repair(tab)
  tab.click("Share")
  copied = tab.copied() else ""
  expect copied.starts_with("I lit Rose Cottage with 1 repair and no hints. Can you? http")
  expect copied.ends_with("/?house=1") and not copied.contains("POET")
}
