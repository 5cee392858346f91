import test_tabs { css, open_tab }
import ../helpers { celebrated_star, far_houses, look_at_lane, message, repair, roof, spell, walls }

with test_tabs

test "a refused press isn't playing in a house, but Erase on a bare first peg is" {
  set_time_limit(120s)
  tab = open_tab("/?house=500")
  bare = walls(tab)
  repair(tab, 1, 0, "a")
  expect message(tab).starts_with("There's no letter here to repair yet.")
  tab.click("Erase")
  expect message(tab).starts_with("This letter has no repair to take back.")
  expect look_at_lane(tab).is_empty()
  tab.visit("/")
  expect roof(tab).number == 1

  tab.visit("/?house=500")
  tab.click("Erase")
  expect walls(tab) == bare and tab.is_disabled("Undo")
  expect look_at_lane(tab) == ["500"]
  tab.visit("/")
  expect roof(tab).number == 500
}

test "after the last house, Next house opens the first" {
  set_time_limit(120s)
  tab = open_tab("/?house=99999")
  spell(tab, "add")
  expect walls(tab) == "ADD ADDS ADDS DADS ADS" and celebrated_star(tab) == "★ Gold star"
  tab.click("Next house")
  expect roof(tab).number == 1 and tab.address() == "/?house=1"
  expect look_at_lane(tab) == ["99999"]
}

test "a far house is on the lane once it has a hint" {
  tab = open_tab("/?house=500")
  for label in ["Hint", "Houses"] { tab.click(label) }
  expect far_houses(tab) == ["500"] and tab.texts(css(".far-plot .hints")) == ["1 hint"]
}
