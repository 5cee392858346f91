import test_tabs { css, open_tab }
import ./helpers { ask, hint_count, lane_awards, message, pick, repair, selected, spell }
import ./street { house_at }

test "a clue gives a letter at a time, and then repeats its word" with test_tabs {
  tab = open_tab("/?house=9")
  expect hint_count(tab) is none
  for start in ["B", "BE", "BEA"] {
    expect ask(tab) == "Try a first word that begins with {start}."
  }

  for _ in 0..2 { expect ask(tab) == "Try starting with BEAT." }
  expect hint_count(tab) == "4 hints"
}

test "a clue goes on from where it was, whatever the walls, until a reload" with test_tabs {
  too_dear = "JAZZ needs more repairs than this house allows."
  tab = open_tab("/?house=9")
  for _ in 0..2 { tab.click("Hint") }
  spell(tab, "jazz")
  expect ask(tab) == "{too_dear} Try a first word that begins with BE."
  expect hint_count(tab) == "2 hints"
  expect ask(tab) == "{too_dear} Try a first word that begins with BEA."
  expect hint_count(tab) == "3 hints"
  tab.reload()
  expect hint_count(tab) == "3 hints"
  expect ask(tab) == "{too_dear} Try a first word that begins with B."
  expect hint_count(tab) == "4 hints"
}

test "a hint about a repair gives its peg, and then its letter" with test_tabs {
  set_time_limit(120s)
  (which_peg, which_letter) = (
    "Try repairing the selected letter in the 1960s.",
    "Aim for EAT in the 1960s: change the selected letter to A.",
  )
  tab = open_tab("/?house=10")
  spell(tab, "eat")
  expect ask(tab) == which_peg and selected(tab) == "1960s, letter 2: T"
  expect ask(tab) == which_letter
  pick(tab, 4, 0)
  expect ask(tab) == which_letter and selected(tab) == "1960s, letter 2: T"
  expect hint_count(tab) == "2 hints"
  spell(tab, "a")
  expect ask(tab) == which_peg and selected(tab) == "1960s, letter 3: A"
  tab.click("Undo")
  expect ask(tab) == which_letter
  for label in ["Redo", "Start over", "Houses"] {
    expect hint_count(tab) == "3 hints"
    tab.click(label)
  }

  expect tab.texts(css(".plot .hints")) == ["3 hints"]
  tab.click(css(".plot:first-child"))
  expect hint_count(tab) is none
  for target in ["Houses", css(".plot:nth-child(10)")] { tab.click(target) }
  expect hint_count(tab) == "3 hints"

  // The visit to another house has made the bulb forget.
  spell(tab, "eat")
  expect ask(tab) == which_peg and hint_count(tab) == "4 hints"
}

test "a hint that another notice has replaced comes back at the same step" with test_tabs {
  tab = open_tab("/?house=10")
  spell(tab, "eat")
  for label in ["Hint", "Erase"] { tab.click(label) }
  expect message(tab).starts_with("This letter has no repair")
  expect ask(tab) == "Try repairing the selected letter in the 1960s."
}

test "the bulb remembers through another tab's moves, and a look at Houses" with test_tabs {
  set_time_limit(120s)
  (tab, other) = (open_tab("/?house=9"), open_tab("/?house=9"))
  for _ in 0..2 { tab.press("?") }
  spell(other, "x")
  expect ask(tab) == "Try a first word that begins with BE."
  for target in ["Houses", css(".plot[aria-current]")] { tab.click(target) }
  expect ask(tab) == "Try a first word that begins with BEA."
}

test "hints from two tabs add up, and make the star silver in both" with test_tabs {
  set_time_limit(120s)
  tabs = [open_tab("/?house=9"), open_tab("/?house=9")]
  for tab in tabs { tab.click("Hint") }
  for tab in tabs { expect hint_count(tab) == "2 hints" }
  spell(tabs[each(0, 1)], "meat")
  for tab in tabs { expect lane_awards(tab) == ["★ Silver star", "2 hints"] }
}

test "a tab that hasn't yet heard of another's hints doesn't undo them" with test_tabs {
  tab = open_tab("/?house=9")
  tab.store(:local, "progress", `{"visits":[[9,{"hints":5}]]}`, is_heard: false)
  (key, count) = each(("?", "6 hints"), ("x", "5 hints"))
  tab.press(key)
  tab.reload()
  expect hint_count(tab) == count
}

test "hints are counted when nothing can be saved" with test_tabs {
  tab = open_tab("/?house=9")
  tab.set_storage_full(true)
  for key in ["?", "?", "x"] { tab.press(key) }
  expect hint_count(tab) == "2 hints"
}

test "a far house is on the lane once it has a hint" with test_tabs {
  tab = open_tab("/?house=500")
  for label in ["Hint", "Houses"] { tab.click(label) }
  expect tab.texts(css(".plot:nth-child(13) .hints")) == ["1 hint"]
}

test "hints about a repair are the same just when the repair and the walls are" {
  history = house_at(10).history
  (sign, other) = (Sign.showing(history, ["EAT"]), Sign.showing(history, ["OAT"]))
  spot = Spot { room: 1, peg: 1 }
  topic = topic_of(:repair(spot, "EAT"), sign)
  expect topic == topic_of(:repair(spot, "EAR"), sign)
  expect topic != topic_of(:repair(spot, "ERA"), sign)
  expect topic != topic_of(:repair(Spot { room: 2, peg: 1 }, "EATS"), sign)
  expect topic != topic_of(:repair(spot, "EAT"), other)
  expect topic_of(:take_back(spot), sign) != topic_of(:take_back(spot), other)
}
