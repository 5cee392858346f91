import test_tabs { BrowserTab, css, open_tab, wait }
import ../progress { Visit }
import ./helpers {
  Roof, celebrated_star, far_houses, go_to_house, hint_count, look_at_lane, message, plot, repair,
  roof, selected, spell, walls,
}
import ./sample_saves { store_visits }

with test_tabs

test "a refused press isn't playing in a house, but Erase on a bare first peg is" {
  set_time_limit(120s)
  tab = open_tab("/?house=500")
  bare = walls(tab)
  repair(tab, 1, 0, "a")
  expect message(tab).starts_with("There's no letter here to repair yet.")
  tab.click("Erase")
  expect message(tab).starts_with("This letter has no repair to take back.")
  expect look_at_lane(tab).is_empty()
  tab.visit("/")
  expect roof(tab).number == 1

  tab.visit("/?house=500")
  tab.click("Erase")
  expect walls(tab) == bare and tab.is_disabled("Undo")
  expect look_at_lane(tab) == ["500"]
  tab.visit("/")
  expect roof(tab).number == 500
}

test "after the last house, Next house opens the first" {
  set_time_limit(120s)
  tab = open_tab("/?house=99999")
  spell(tab, "add")
  expect walls(tab) == "ADD ADDS ADDS DADS ADS" and celebrated_star(tab) == "★ Gold star"
  tab.click("Next house")
  expect roof(tab).number == 1 and tab.address() == "/?house=1"
  expect look_at_lane(tab) == ["99999"]
}

test "a far house is on the lane once it has a hint" {
  tab = open_tab("/?house=500")
  for label in ["Hint", "Houses"] { tab.click(label) }
  expect far_houses(tab) == ["500"] and tab.texts(css(".far-plot .hints")) == ["1 hint"]
}

test "the next house starts afresh, and the last one is as it was left" {
  tab = open_tab("/")
  spell(tab, "beat")
  tab.click("Next house")
  expect roof(tab) == Roof { number: 2, name: "The Nook" } and tab.address() == "/?house=2"
  expect walls(tab) == "___ S___ S__ S__S S__S"
  expect tab.is_disabled("Undo") and selected(tab) == "1950s, letter 1: bare"
  spell(tab, "p")
  expect walls(tab).starts_with("P__")
  go_to_house(tab, 1)
  expect walls(tab) == "BEAT BAT TAB TABS STABS"
}

test "Houses marks the house that's open, and no other" {
  number = each(1, 2, 9)
  tab = open_tab("/?house={number}")
  tab.click("Houses")
  expect tab.texts(css(".plot[aria-current] text")) == ["{number}"]
}

test "typing while the lane is open leaves the walls alone" {
  tab = open_tab("/")
  tab.click("Houses")
  spell(tab, "x")
  tab.press("escape")
  spell(tab, "b")
  expect walls(tab).starts_with("B___")
}

test "today's house changes overnight, and joins the lane once it's been played" {
  set_time_limit(120s)
  tab = open_tab("/")
  for label in ["Houses", "Today's house", "A", "Houses"] { tab.click(label) }
  today = roof(tab)
  expect tab.count(css(".plot")) == 13
  tab.click("Any house")
  expect roof(tab) != today
  for label in ["Houses", "Today's house"] { tab.click(label) }
  expect roof(tab) == today and walls(tab).starts_with("A_")
  wait(24h)
  for label in ["Houses", "Today's house"] { tab.click(label) }
  expect roof(tab) != today
}

// Goes to `/`, and says which house that opens.
fn last_house(tab: BrowserTab) -> Int {
  tab.visit("/")
  roof(tab).number
}

test "the address chooses the house, and a bad one gives the last house played" {
  set_time_limit(120s)
  tab = open_tab("/?house=2")
  spell(tab, "pan")
  for address in ["/", "/?house=0", "/?house=-3", "/?house=two", "/?house=100000"] {
    tab.visit(address)
    expect roof(tab) == Roof { number: 2, name: "The Nook" }
    expect walls(tab) == "PAN SPAN SPA SPAS SAPS"
  }
}

test "a hint or a choice in Houses makes a house the last played, and an address doesn't" {
  set_time_limit(120s)
  tab = open_tab("/?house=500")
  tab.click("Hint")
  expect last_house(tab) == 500 and hint_count(tab) == "1 hint"
  tab.visit("/?house=13")
  expect last_house(tab) == 500
  go_to_house(tab, 7)
  expect last_house(tab) == 7
}

// Another tab plays in house 7 before each press, so every press that counts has to say so itself.
test "every way of playing in a house or going to it makes it the last played, and no other press" {
  set_time_limit(480s)
  (tab, elsewhere, newcomer) = (open_tab("/?house=500"), open_tab("/?house=7"), open_tab("/"))
  presses: List<(List<Text>, Int)> = [
    (["Hint", "Hint"], 500),
    ([css("#peg-1-0"), "Mute", "How to play", "Close"], 7),
    (["Hint", "Q", "Erase", "Undo", "Redo", "Start over"], 500),
    (["Houses", "Remove No. 500", "Close"], 7),
    (["Hint"], 500),
    (["Houses"], 7),
    ([plot(1), "B", "E", "A", "T"], 1),
    ([css("#peg-0-0"), "Done"], 7),
    (["Next house"], 2),
  ]
  for (targets, house) in presses {
    for target in targets {
      elsewhere.press("x")
      tab.click(target)
      expect (target, last_house(newcomer)) == (target, house)
    }
  }
}

test "an address doesn't make its house the last played, even if it opens lit and saves its win" {
  tab = open_tab("/")
  store_visits(tab, [(2, Visit { walls: ["PAN"] })], last_house: 7)
  tab.visit("/?house=2")
  expect tab.is_visible("★ Gold star") and last_house(tab) == 7
}
