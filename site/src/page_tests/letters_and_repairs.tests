import random
import test_tabs { BrowserTab, css, open_tab, wait }
import ../accident { Letter }
import ../game { Game }
import ../sign { Spot }
import ../street { house_at }
import ./helpers { lit_rooms, message, pick, refund_notice, repair, repairs_left, spell, walls }

with test_tabs

test "the README's first house goes as it says" {
  tab = open_tab("/?house=1")
  spell(tab, "poet")
  expect walls(tab) == "POET PET TEP TEPS STEPS" and lit_rooms(tab) == ["1950s", "1960s", "1990s"]
  tab.click("1970s, letter 2: E")
  spell(tab, "o")
  expect walls(tab) == "POET PET TOP TOPS STOPS"
  expect tab.is_visible("Every light is on!") and tab.is_visible("1 of 2 repairs left")
}

test "each letter ripples through the house as it's typed" {
  tab = open_tab("/")
  expect walls(tab) == "____ ___ ___ ___S S___S"
  spell(tab, "bo")
  expect walls(tab) == "BO__ B__ __B __BS S__BS"
  expect tab.count(css(".verdict")) == 0
  spell(tab, "ld")
  expect walls(tab) == "BOLD BLD DLB DLBS SDLBS"
}

test "only the rooms that show a word are lit" {
  tab = open_tab("/")
  spell(tab, "bead")
  expect walls(tab) == "BEAD BAD DAB DABS SDABS"
  expect lit_rooms(tab) == ["1950s", "1960s", "1970s", "1980s"]
  expect tab.texts(css(".verdict")) == ["a word", "a word", "a word", "a word", "not listed"]
}

test "the house lights up only while all five walls are words" {
  tab = open_tab("/")
  spell(tab, "poet")
  repair(tab, 2, 1, "i")
  expect lit_rooms(tab).size == 4 and tab.count(css(".roof.lit, .firework")) == 0
  tab.press("o")
  expect walls(tab) == "POET PET TOP TOPS STOPS"
  expect tab.count(css(".roof.lit")) == 1 and tab.count(css(".firework")) > 0
  repair(tab, 0, 1, "x")
  expect lit_rooms(tab).size == 4 and tab.count(css(".roof.lit, .firework")) == 0
}

test "digits, accents and the browser's own shortcuts hang nothing" {
  tab = open_tab("/")
  for key in ["7", "é", "ctrl+c", "alt+d", "enter"] { tab.press(key) }
  expect walls(tab).starts_with("____")
}

test "the tray spells and erases" {
  tab = open_tab("/")
  expect message(tab).starts_with("Spell a 4-letter word in the 1950s")
  for key in ["B", "X", "Erase", "E", "A", "Z"] { tab.click(key) }
  expect message(tab) == "BEAZ isn't in the word list. Try another first word."
}

test "a repair is counted once, changes only later rooms, and can be taken back" {
  tab = open_tab("/")
  spell(tab, "bold")
  expect message(tab).starts_with("BLD isn't in the word list. Pick a letter in the 1960s")
  repair(tab, 2, 1, "u")
  tab.press("a")
  expect walls(tab) == "BOLD BLD DAB DABS SDABS" and repairs_left(tab) == 1
  expect tab.texts(css(".tag")) == ["was L"]
  for _ in 0..2 { tab.click("Erase") }
  expect walls(tab) == "BOLD BLD DLB DLBS SDLBS" and repairs_left(tab) == 2
  expect message(tab).starts_with("This letter has no repair to take back.")
}

test "a repair to a bare peg, or beyond the allowance, is refused with a reason" {
  tab = open_tab("/")
  repair(tab, 1, 0, "a")
  expect message(tab).starts_with("There's no letter here") and repairs_left(tab) == 2
  pick(tab, 0, 0)
  spell(tab, "bold")
  repair(tab, 1, 1, "a")
  repair(tab, 4, 0, "g")
  repair(tab, 4, 1, "r")
  expect message(tab).starts_with("You have no repairs left")
  expect walls(tab) == "BOLD BAD DAB DABS GDABS" and repairs_left(tab) == 0
}

test "the keys that glow are the ones that make a word, while there's a repair to spend" {
  tab = open_tab("/")
  spell(tab, "bold")
  pick(tab, 1, 1)
  expect tab.texts(css(".helpful")).sorted() == ["A", "E", "I", "O", "U"]
  repair(tab, 4, 0, "x")
  repair(tab, 4, 4, "x")
  pick(tab, 1, 1)
  expect tab.count(css(".helpful")) == 0
}

fn expect_shown(tab: BrowserTab, game: Game) {
  expect walls(tab) == game.sign.texts().join(" ") and repairs_left(tab) == game.repairs_left()
  expect tab.texts(css(".tag")) == game.sign.repairs().map(it => "was {Char(it.was)}")
  expect lit_rooms(tab).size == game.sign.walls.count(wall => wall.is_lit())
}

test "after any moves and a reload, the page shows what the proved rules give" {
  set_time_limit(120s)
  tab = open_tab("/?house=7")
  spell(tab, "beat")
  var model = house_at(7).puzzle().fresh_game.resumed(["BEAT"])
  var rng = random.new(7), refusals = 0, refunds = 0
  for _ in 0..30 {
    room = rng.below(5)
    spot = Spot { room, peg: rng.below(model.sign.walls[room].pegs.size) }
    key = "AEST_"[rng.below(if room == 0 { 4 } else { 5 })]
    repair(tab, room, spot.peg, if key == '_' { "backspace" } else { "{Char(key)}".lower_ascii() })
    refunded = model.put(spot, Letter.of(key)) catch _ {
      refusals += 1
      []
    }

    refunds += refunded.size
    expect_shown(tab, model)
    told = refund_notice(tab) else ""
    expect told.is_empty() == refunded.is_empty()
    expect refunded.size < 2 or told.starts_with("{refunded.size} repairs")
    for later in 1..5 {
      expect told.contains("19{5 + later}0s") == refunded.any(it => it.spot.room == later)
    }

    if not refunded.is_empty() { wait(5s) }
  }

  expect refusals > 0 and refunds > 0 and model.sign.repair_count() > 0
  tab.reload()
  expect_shown(tab, model)
}
