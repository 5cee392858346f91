import test_tabs { css, open_tab, wait }
import ./helpers {
  ask, celebrated_star, expect_whole_game_in_view, far_houses, go_to_house, hint_count, lane_awards,
  message, open_on_phone, panel, pick, plot, repair, repairs_left, selected, shared_text, spell,
  spell_on_tray, walls,
}
import ./progress { Visit }
import ./sample_saves { store_visits }
import ./street { house_at }

test "a clue gives a letter at a time, and then repeats its word" with test_tabs {
  tab = open_tab("/?house=9")
  expect hint_count(tab) is none
  for start in ["B", "BE", "BEA"] {
    expect ask(tab) == "Try a first word that begins with {start}."
  }

  for _ in 0..2 { expect ask(tab) == "Try starting with BEAT." }
  expect hint_count(tab) == "4 hints"
}

test "a clue goes on from where it was, whatever the walls, until a reload" with test_tabs {
  too_dear = "JAZZ needs more repairs than this house allows."
  tab = open_tab("/?house=9")
  for _ in 0..2 { tab.click("Hint") }
  spell(tab, "jazz")
  expect ask(tab) == "{too_dear} Try a first word that begins with BE."
  expect hint_count(tab) == "2 hints"
  expect ask(tab) == "{too_dear} Try a first word that begins with BEA."
  expect hint_count(tab) == "3 hints"
  tab.reload()
  expect hint_count(tab) == "3 hints"
  expect ask(tab) == "{too_dear} Try a first word that begins with B."
  expect hint_count(tab) == "4 hints"
}

test "a hint about a repair gives its peg, and then its letter" with test_tabs {
  set_time_limit(120s)
  (which_peg, which_letter) = (
    "Try repairing the selected letter in the 1960s.",
    "Aim for EAT in the 1960s: change the selected letter to A.",
  )
  tab = open_tab("/?house=10")
  spell(tab, "eat")
  expect ask(tab) == which_peg and selected(tab) == "1960s, letter 2: T"
  expect ask(tab) == which_letter
  pick(tab, 4, 0)
  expect ask(tab) == which_letter and selected(tab) == "1960s, letter 2: T"
  expect hint_count(tab) == "2 hints"
  spell(tab, "a")
  expect ask(tab) == which_peg and selected(tab) == "1960s, letter 3: A"
  tab.click("Undo")
  expect ask(tab) == which_letter
  for label in ["Redo", "Start over", "Houses"] {
    expect hint_count(tab) == "3 hints"
    tab.click(label)
  }

  expect tab.texts(css(".plot .hints")) == ["3 hints"]
  tab.click(plot(1))
  expect hint_count(tab) is none
  go_to_house(tab, 10)
  expect hint_count(tab) == "3 hints"

  // The visit to another house has made the bulb forget.
  spell(tab, "eat")
  expect ask(tab) == which_peg and hint_count(tab) == "4 hints"
}

test "until a clue's last step, neither the screen nor a label has its word" with test_tabs {
  tab = open_tab("/?house=9")
  has_word = css("[aria-label*=BEAT], [aria-description*=BEAT], [data-tip*=BEAT], [title*=BEAT]")
  for step in 1..=4 {
    tab.press("?")
    expect tab.screen().contains("BEAT") == (step == 4) and tab.count(has_word) == 0
    expect selected(tab) == "1950s, letter 1: bare"
  }
}

test "a hint that another notice has replaced comes back at the same step" with test_tabs {
  tab = open_tab("/?house=10")
  spell(tab, "eat")
  for label in ["Hint", "Erase"] { tab.click(label) }
  expect message(tab).starts_with("This letter has no repair")
  expect ask(tab) == "Try repairing the selected letter in the 1960s."
}

test "the bulb remembers through another tab's moves, and a look at Houses" with test_tabs {
  set_time_limit(120s)
  (tab, other) = (open_tab("/?house=9"), open_tab("/?house=9"))
  for _ in 0..2 { tab.press("?") }
  spell(other, "x")
  expect ask(tab) == "Try a first word that begins with BE."
  go_to_house(tab, 9)
  expect ask(tab) == "Try a first word that begins with BEA."
}

test "hints from two tabs add up, and make the star silver in both" with test_tabs {
  set_time_limit(120s)
  tabs = [open_tab("/?house=9"), open_tab("/?house=9")]
  for tab in tabs { tab.click("Hint") }
  for tab in tabs { expect hint_count(tab) == "2 hints" }
  spell(tabs[each(0, 1)], "meat")
  for tab in tabs { expect lane_awards(tab) == ["★ Silver star", "2 hints"] }
}

test "a tab that hasn't yet heard of another's hints doesn't undo them" with test_tabs {
  tab = open_tab("/?house=9")
  store_visits(tab, [(9, Visit { hints: 5 })], is_heard: false)
  (key, count) = each(("?", "6 hints"), ("x", "5 hints"))
  tab.press(key)
  tab.reload()
  expect hint_count(tab) == count
}

test "a hint isn't left showing over walls that another tab has just changed" with test_tabs {
  tab = open_tab("/?house=9")
  store_visits(tab, [(9, Visit { walls: ["JAZZ"] })], is_heard: false)
  tab.click("Hint")
  expect walls(tab).starts_with("JAZZ") and message(tab).starts_with("ZAZJ isn't in the word list.")
  expect ask(tab).ends_with("begins with B.") and hint_count(tab) == "1 hint"
}

test "hints are counted when nothing can be saved" with test_tabs {
  tab = open_tab("/?house=9")
  tab.set_storage_full(true)
  for key in ["?", "?", "x"] { tab.press(key) }
  expect hint_count(tab) == "2 hints"
}

test "a far house is on the lane once it has a hint" with test_tabs {
  tab = open_tab("/?house=500")
  for label in ["Hint", "Houses"] { tab.click(label) }
  expect far_houses(tab) == ["500"] and tab.texts(css(".far-plot .hints")) == ["1 hint"]
}

test "after a win, the bulb gives up on a word that can't earn the star" with test_tabs {
  set_time_limit(120s)
  tab = open_tab("/?house=9")
  spell(tab, "beat")
  repair(tab, 1, 3, "m")
  expect tab.is_visible("Every light is on!") and celebrated_star(tab) is none
  expect ask(tab) == "BEAT can't earn the star. Try a first word that begins with M."
  expect selected(tab) == "1950s, letter 1: B"
  tab.click("M")
  expect walls(tab) == "MEAT TEAM STEAM STEM STEMS" and repairs_left(tab) == 1
  tab.click("Done")
  expect celebrated_star(tab) == "★ Silver star" and tab.is_disabled("Hint")
  expect lane_awards(tab) == ["★ Silver star", "1 hint"]
  expect shared_text(tab).starts_with("I lit Kettle End with no repairs and 1 hint.")

  // With the star, a lit house has no hint, and a dark one's are as they were before the win.
  tab.click("Undo")
  tab.press("?")
  expect tab.is_disabled("Hint") and message(tab).ends_with("You already have this house's star.")
  tab.click("Play again")
  expect ask(tab) == "Try a first word that begins with B." and hint_count(tab) == "1 hint"
}

test "after a win, the bulb keeps a word that earns the star only by rare words" with test_tabs {
  set_time_limit(120s)
  tab = open_tab("/?house=10")
  spell(tab, "eat")
  repair(tab, 1, 1, "a")
  repair(tab, 1, 2, "t")
  for _ in 0..2 {
    for _ in 0..2 {
      expect ask(tab) == "Press Erase to take back the selected repair in the 1960s."
    }

    tab.click("Erase")
  }

  expect ask(tab) == "Try repairing the selected letter in the 1980s."
  expect selected(tab) == "1980s, letter 4: A"
  expect ask(tab) == "Aim for SETTS in the 1980s: change the selected letter to T."
  spell(tab, "t")
  expect walls(tab) == "EAT ETA ETAS SETTS SETS"
  expect lane_awards(tab) == ["★ Silver star", "4 hints"]
}

test "a saved win aims the hints at the star, and leaves the whole allowance" with test_tabs {
  set_time_limit(120s)
  tab = open_tab("/?house=9")
  spell(tab, "beat")
  repair(tab, 1, 3, "m")
  tab.click("Play again")
  tab.reload()
  expect ask(tab) == "Try a first word that begins with M."
  spell(tab, "beat")
  expect ask(tab) == "BEAT can't earn the star. Try a first word that begins with M."
  repair(tab, 1, 3, "m")
  expect tab.is_visible("Every light is on!") and hint_count(tab) == "1 hint"
}

test "a short phone shows the whole game while hints lead to the star" with test_tabs {
  set_time_limit(120s)
  tab = open_on_phone(1, 375, height: 600)
  spell_on_tray(tab, "POET")
  for target in [css("#peg-1-1"), "O", "Hint", "Hint"] { tab.tap(target) }
  expect message(tab) == "POET can't earn the star. Try a first word that begins with BE."
  expect hint_count(tab) == "2 hints" and panel(tab) == :tray_with_done
  expect tab.count(css(".key")) == 27
  expect_whole_game_in_view(tab, 375, 600)
  spell_on_tray(tab, "BEA")
  expect walls(tab) == "BEAT BAT TAB TABS STABS" and panel(tab) == :tray_with_done
  tab.tap("T")
  expect celebrated_star(tab) == "★ Silver star" and hint_count(tab) == "2 hints"
  wait(1s)
  expect_whole_game_in_view(tab, 375, 600)
}

test "a short phone has room for the longest clues, four hammers and a large count" with test_tabs {
  set_time_limit(120s)
  (house, last_step) = each((11, "MUMMY needs more repairs"), (588, "Aim for"))
  tab = open_on_phone(house, 375, height: 600)
  store_visits(tab, [(11, Visit { hints: 120 }), (588, Visit { hints: 120 })])
  spell(tab, "mummy")
  for _ in 0..5 {
    tab.tap("Hint")
    expect_whole_game_in_view(tab, 375, 600)
  }

  expect message(tab).starts_with(last_step)
}

test "hints about a repair are the same just when the repair and the walls are" {
  history = house_at(10).history
  (sign, other) = (Sign.showing(history, ["EAT"]), Sign.showing(history, ["OAT"]))
  spot = Spot { room: 1, peg: 1 }
  topic = topic_of(:repair(spot, "EAT"), sign)
  expect topic == topic_of(:repair(spot, "EAR"), sign)
  expect topic != topic_of(:repair(spot, "ERA"), sign)
  expect topic != topic_of(:repair(Spot { room: 2, peg: 1 }, "EATS"), sign)
  expect topic != topic_of(:repair(spot, "EAT"), other)
  expect topic_of(:take_back(spot), sign) != topic_of(:take_back(spot), other)
}
