import test_tabs { css, open_tab }
import ../progress { Visit }
import ./helpers {
  ask, celebrated_star, go_to_house, hint_count, lane_awards, message, pick, plot, repair,
  repairs_left, selected, shared_text, spell, walls,
}
import ./sample_saves { store_visits }

with test_tabs

test "a clue gives a letter at a time, and then repeats its word" {
  tab = open_tab("/?house=9")
  expect hint_count(tab) is none
  for start in ["B", "BE", "BEA"] {
    expect ask(tab) == "Try a first word that begins with {start}."
  }

  for _ in 0..2 { expect ask(tab) == "Try starting with BEAT." }
  expect hint_count(tab) == "4 hints"
}

test "a clue goes on from where it was, whatever the walls, until a reload" {
  too_dear = "JAZZ needs more repairs than this house allows."
  tab = open_tab("/?house=9")
  for _ in 0..2 { tab.click("Hint") }
  spell(tab, "jazz")
  expect ask(tab) == "{too_dear} Try a first word that begins with BE."
  expect hint_count(tab) == "2 hints"
  expect ask(tab) == "{too_dear} Try a first word that begins with BEA."
  expect hint_count(tab) == "3 hints"
  tab.reload()
  expect hint_count(tab) == "3 hints"
  expect ask(tab) == "{too_dear} Try a first word that begins with B."
  expect hint_count(tab) == "4 hints"
}

test "a hint about a repair gives its peg, and then its letter" {
  set_time_limit(120s)
  (which_peg, which_letter) = (
    "Try repairing the selected letter in the 1960s.",
    "Aim for EAT in the 1960s: change the selected letter to A.",
  )
  tab = open_tab("/?house=10")
  spell(tab, "eat")
  expect ask(tab) == which_peg and selected(tab) == "1960s, letter 2: T"
  expect ask(tab) == which_letter
  pick(tab, 4, 0)
  expect ask(tab) == which_letter and selected(tab) == "1960s, letter 2: T"
  expect hint_count(tab) == "2 hints"
  spell(tab, "a")
  expect ask(tab) == which_peg and selected(tab) == "1960s, letter 3: A"
  tab.click("Undo")
  expect ask(tab) == which_letter
  for label in ["Redo", "Start over", "Houses"] {
    expect hint_count(tab) == "3 hints"
    tab.click(label)
  }

  expect tab.texts(css(".plot .hints")) == ["3 hints"]
  tab.click(plot(1))
  expect hint_count(tab) is none
  go_to_house(tab, 10)
  expect hint_count(tab) == "3 hints"

  // The visit to another house has made the bulb forget.
  spell(tab, "eat")
  expect ask(tab) == which_peg and hint_count(tab) == "4 hints"
}

test "until a clue's last step, neither the screen nor a label has its word" {
  tab = open_tab("/?house=9")
  has_word = css("[aria-label*=BEAT], [aria-description*=BEAT], [data-tip*=BEAT], [title*=BEAT]")
  for step in 1..=4 {
    tab.press("?")
    expect tab.screen().contains("BEAT") == (step == 4) and tab.count(has_word) == 0
    expect selected(tab) == "1950s, letter 1: bare"
  }
}

test "a hint that another notice has replaced comes back at the same step" {
  tab = open_tab("/?house=10")
  spell(tab, "eat")
  for label in ["Hint", "Erase"] { tab.click(label) }
  expect message(tab).starts_with("This letter has no repair")
  expect ask(tab) == "Try repairing the selected letter in the 1960s."
}

test "the bulb remembers through another tab's moves, and a look at Houses" {
  set_time_limit(120s)
  (tab, other) = (open_tab("/?house=9"), open_tab("/?house=9"))
  for _ in 0..2 { tab.press("?") }
  spell(other, "x")
  expect ask(tab) == "Try a first word that begins with BE."
  go_to_house(tab, 9)
  expect ask(tab) == "Try a first word that begins with BEA."
}

test "a hint keeps the player's own word, and selects the repair that's wasted" {
  tab = open_tab("/")
  spell(tab, "poet")
  repair(tab, 4, 2, "q")
  tab.click("Hint")
  expect message(tab) == "Press Erase to take back the selected repair in the 1990s."
  tab.click("Erase")
  expect repairs_left(tab) == 2
}

test "a hint says when the first word can't work, and offers one that can" {
  tab = open_tab("/?house=9")
  for _ in 0..4 { tab.click("Hint") }
  expect message(tab) == "Try starting with BEAT."
  spell(tab, "jazz")
  tab.click("Hint")
  expect message(tab) == "JAZZ needs more repairs than this house allows. Try starting with BEAT."
  spell(tab, "beat")
  for _ in 0..2 { tab.press("?") }
  expect message(tab) == "Aim for TEAM in the 1960s: change the selected letter to M."
  tab.press("m")
  expect walls(tab) == "BEAT TEAM STEAM STEM STEMS" and tab.is_enabled("Hint")
}

test "hints take an everyday way, though a rare one is cheaper" {
  tab = open_tab("/?house=10")
  spell(tab, "eat")
  expect walls(tab) == "EAT ETA ETAS SETAS SEAS"
  for letter in ["A", "T"] {
    for _ in 0..2 { tab.click("Hint") }
    expect message(tab) == "Aim for EAT in the 1960s: change the selected letter to {letter}."
    tab.click(letter)
  }

  expect walls(tab) == "EAT EAT EATS SEATS SETS" and repairs_left(tab) == 0
}

test "a hint takes a rare word when there's no familiar way" {
  tab = open_tab("/?house=9")
  spell(tab, "cool")
  for _ in 0..2 { tab.click("Hint") }
  expect message(tab) == "Aim for LOOP in the 1960s: change the selected letter to P."
  tab.click("P")
  expect walls(tab) == "COOL LOOP SLOOP SLOP SLOPS"
}

test "after a win, the bulb gives up on a word that can't earn the star" {
  set_time_limit(120s)
  tab = open_tab("/?house=9")
  spell(tab, "beat")
  repair(tab, 1, 3, "m")
  expect tab.is_visible("Every light is on!") and celebrated_star(tab) is none
  expect ask(tab) == "BEAT can't earn the star. Try a first word that begins with M."
  expect selected(tab) == "1950s, letter 1: B"
  tab.click("M")
  expect walls(tab) == "MEAT TEAM STEAM STEM STEMS" and repairs_left(tab) == 1
  tab.click("Done")
  expect celebrated_star(tab) == "★ Silver star" and tab.is_disabled("Hint")
  expect lane_awards(tab) == ["★ Silver star", "1 hint"]
  expect shared_text(tab).starts_with("I lit Kettle End with no repairs and 1 hint.")

  // With the star, a lit house has no hint, and a dark one's are as they were before the win.
  tab.click("Undo")
  tab.press("?")
  expect tab.is_disabled("Hint") and message(tab).ends_with("You already have this house's star.")
  tab.click("Play again")
  expect ask(tab) == "Try a first word that begins with B." and hint_count(tab) == "1 hint"
}

test "after a win, the bulb keeps a word that earns the star only by rare words" {
  set_time_limit(120s)
  tab = open_tab("/?house=10")
  spell(tab, "eat")
  repair(tab, 1, 1, "a")
  repair(tab, 1, 2, "t")
  for _ in 0..2 {
    for _ in 0..2 {
      expect ask(tab) == "Press Erase to take back the selected repair in the 1960s."
    }

    tab.click("Erase")
  }

  expect ask(tab) == "Try repairing the selected letter in the 1980s."
  expect selected(tab) == "1980s, letter 4: A"
  expect ask(tab) == "Aim for SETTS in the 1980s: change the selected letter to T."
  spell(tab, "t")
  expect walls(tab) == "EAT ETA ETAS SETTS SETS"
  expect lane_awards(tab) == ["★ Silver star", "4 hints"]
}

test "a saved win aims the hints at the star, and leaves the whole allowance" {
  set_time_limit(120s)
  tab = open_tab("/?house=9")
  spell(tab, "beat")
  repair(tab, 1, 3, "m")
  tab.click("Play again")
  tab.reload()
  expect ask(tab) == "Try a first word that begins with M."
  spell(tab, "beat")
  expect ask(tab) == "BEAT can't earn the star. Try a first word that begins with M."
  repair(tab, 1, 3, "m")
  expect tab.is_visible("Every light is on!") and hint_count(tab) == "1 hint"
}

test "hints from two tabs add up, and make the star silver in both" {
  set_time_limit(120s)
  tabs = [open_tab("/?house=9"), open_tab("/?house=9")]
  for tab in tabs { tab.click("Hint") }
  for tab in tabs { expect hint_count(tab) == "2 hints" }
  spell(tabs[each(0, 1)], "meat")
  for tab in tabs { expect lane_awards(tab) == ["★ Silver star", "2 hints"] }
}

test "a tab that hasn't yet heard of another's hints doesn't undo them" {
  tab = open_tab("/?house=9")
  store_visits(tab, [(9, Visit { hints: 5 })], is_heard: false)
  (key, count) = each(("?", "6 hints"), ("x", "5 hints"))
  tab.press(key)
  tab.reload()
  expect hint_count(tab) == count
}

test "a hint isn't left showing over walls that another tab has just changed" {
  tab = open_tab("/?house=9")
  store_visits(tab, [(9, Visit { walls: ["JAZZ"] })], is_heard: false)
  tab.click("Hint")
  expect walls(tab).starts_with("JAZZ") and message(tab).starts_with("ZAZJ isn't in the word list.")
  expect ask(tab).ends_with("begins with B.") and hint_count(tab) == "1 hint"
}

test "hints are counted when nothing can be saved" {
  tab = open_tab("/?house=9")
  tab.set_storage_full(true)
  for key in ["?", "?", "x"] { tab.press(key) }
  expect hint_count(tab) == "2 hints"
}
