import test_tabs { css, open_tab }
import ./helpers {
  message, pick, refund_notice, repair, repairs_left, selected, spell, spell_on_tray, walls,
}

with test_tabs

test "the tray spells and erases" {
  tab = open_tab("/")
  expect message(tab).starts_with("Spell a 4-letter word in the 1950s")
  for key in ["B", "X", "Erase", "E", "A", "Z"] { tab.click(key) }
  expect message(tab) == "BEAZ isn't in the word list. Try another first word."
}

test "a second first word is typed over the first, by keyboard or by tray" {
  tab = open_tab("/")
  if each(true, false) { spell(tab, "boldpoet") } else { spell_on_tray(tab, "BOLDPOET") }
  expect walls(tab) == "POET PET TEP TEPS STEPS" and selected(tab) == "1950s, letter 1: P"
}

test "Erase takes down the last letter straight after it's typed, and otherwise the selected one" {
  tab = open_tab("/")
  spell(tab, "bolx")
  tab.click("Erase")
  expect walls(tab).starts_with("BOL_") and selected(tab) == "1950s, letter 4: bare"
  spell(tab, "d")
  expect walls(tab).starts_with("BOLD")
  pick(tab, 0, 0)
  tab.click("Erase")
  expect walls(tab).starts_with("_OLD")
}

test "after an Undo or a hint, Erase takes down the selected letter" {
  tab = open_tab("/")
  spell(tab, "bolx")
  for target in ["Erase", "Undo"] { tab.click(target) }
  expect selected(tab) == "1950s, letter 1: B"
  tab.click("Erase")
  expect walls(tab).starts_with("_OLX")
  spell(tab, "bolx")
  tab.click("Hint")
  tab.click("Erase")
  expect walls(tab).starts_with("_OLX")
}

test "a repair is counted once, changes only later rooms, and can be taken back" {
  tab = open_tab("/")
  spell(tab, "bold")
  expect message(tab).starts_with("BLD isn't in the word list. Pick a letter in the 1960s")
  repair(tab, 2, 1, "u")
  tab.press("a")
  expect walls(tab) == "BOLD BLD DAB DABS SDABS" and repairs_left(tab) == 1
  expect tab.texts(css(".tag")) == ["was L"]
  for _ in 0..2 { tab.click("Erase") }
  expect walls(tab) == "BOLD BLD DLB DLBS SDLBS" and repairs_left(tab) == 2
  expect message(tab).starts_with("This letter has no repair to take back.")
}

test "a repair to a bare peg, or beyond the allowance, is refused with a reason" {
  tab = open_tab("/")
  repair(tab, 1, 0, "a")
  expect message(tab).starts_with("There's no letter here") and repairs_left(tab) == 2
  pick(tab, 0, 0)
  spell(tab, "bold")
  repair(tab, 1, 1, "a")
  repair(tab, 4, 0, "g")
  repair(tab, 4, 1, "r")
  expect message(tab).starts_with("You have no repairs left")
  expect walls(tab) == "BOLD BAD DAB DABS GDABS" and repairs_left(tab) == 0
}

test "a repair is refunded when its letter goes, and Undo brings both back" {
  tab = open_tab("/")
  spell(tab, "bold")
  repair(tab, 1, 1, "a")
  pick(tab, 0, 0)
  spell(tab, "wi")
  expect repairs_left(tab) == 1 and refund_notice(tab) is none
  spell(tab, "n")
  expect tab.is_visible("Repair refunded: that “L” no longer reaches the 1960s.")
  expect walls(tab).starts_with("WIND WND") and repairs_left(tab) == 2
  tab.press("ctrl+z")
  expect walls(tab).starts_with("WILD WAD") and repairs_left(tab) == 1
  tab.click("Redo")
  expect walls(tab).starts_with("WIND WND") and tab.is_disabled("Redo")
}

test "each refund is told, but not a repair that's recarved or taken back" {
  tab = open_tab("/")
  spell(tab, "bold")
  repair(tab, 1, 1, "e")
  for key in ["i", "backspace", "a"] { tab.press(key) }
  repair(tab, 3, 1, "u")
  expect repairs_left(tab) == 0 and refund_notice(tab) is none
  repair(tab, 0, 2, "backspace")
  expect repairs_left(tab) == 2
    and refund_notice(tab) == "2 repairs refunded from the 1960s and 1980s."
}

test "the keys that glow are the ones that make a word, while there's a repair to spend" {
  tab = open_tab("/")
  spell(tab, "bold")
  pick(tab, 1, 1)
  expect tab.texts(css(".helpful")).sorted() == ["A", "E", "I", "O", "U"]
  repair(tab, 4, 0, "x")
  repair(tab, 4, 4, "x")
  pick(tab, 1, 1)
  expect tab.count(css(".helpful")) == 0
}
