import random
import test_tabs { BrowserTab, css, open_tab, wait }
import ./helpers {
  Roof, go_to_house, hint_count, lane_awards, lit_rooms, look_at_lane, pick, plot, refund_notice,
  repair, repairs_left, roof, spell, walls,
}
import ./progress { Visit, Win }
import ./sample_saves { store_text, store_visits }

with test_tabs

test "a reload keeps the letters and the repairs" {
  tab = open_tab("/")
  spell(tab, "bol")
  repair(tab, 2, 1, "a")
  tab.reload()
  expect walls(tab) == "BOL_ BL_ _AB _ABS S_ABS" and repairs_left(tab) == 1
}

test "Undo, Redo and Start over are saved too" {
  set_time_limit(120s)
  tab = open_tab("/")
  spell(tab, "bo")
  other = open_tab("/")
  for (label, first_wall) in [("Undo", "B___"), ("Redo", "BO__"), ("Start over", "____")] {
    tab.click(label)
    expect walls(other).starts_with(first_wall)
  }
}

test "a win and its star outlast starting over, another tab's moves and a reload" {
  set_time_limit(120s)
  (tab, elsewhere) = (open_tab("/"), open_tab("/?house=2"))
  for (here, there) in [("be", "p"), ("at", "a")] {
    spell(tab, here)
    spell(elsewhere, there)
  }

  tab.click("Play again")
  elsewhere.reload()
  expect walls(elsewhere).starts_with("PA_")
  elsewhere.click("Houses")
  expect elsewhere.texts(css(".plot.lit small")) == ["BEAT BAT TAB TABS STABS"]
  expect elsewhere.count(css(".star")) == 1
}

// Goes to `/`, and says which house that opens.
fn last_house(tab: BrowserTab) -> Int {
  tab.visit("/")
  roof(tab).number
}

test "the address chooses the house, and a bad one gives the last house played" {
  set_time_limit(120s)
  tab = open_tab("/?house=2")
  spell(tab, "pan")
  for address in ["/", "/?house=0", "/?house=-3", "/?house=two", "/?house=100000"] {
    tab.visit(address)
    expect roof(tab) == Roof { number: 2, name: "The Nook" }
    expect walls(tab) == "PAN SPAN SPA SPAS SAPS"
  }
}

test "a hint or a choice in Houses makes a house the last played, and an address doesn't" {
  set_time_limit(120s)
  tab = open_tab("/?house=500")
  tab.click("Hint")
  expect last_house(tab) == 500 and hint_count(tab) == "1 hint"
  tab.visit("/?house=13")
  expect last_house(tab) == 500
  go_to_house(tab, 7)
  expect last_house(tab) == 7
}

// Another tab plays in house 7 before each press, so every press that counts has to say so itself.
test "every way of playing in a house or going to it makes it the last played, and no other press" {
  set_time_limit(480s)
  (tab, elsewhere, newcomer) = (open_tab("/?house=500"), open_tab("/?house=7"), open_tab("/"))
  presses: List<(List<Text>, Int)> = [
    (["Hint", "Hint"], 500),
    ([css("#peg-1-0"), "Mute", "How to play", "Close"], 7),
    (["Hint", "Q", "Erase", "Undo", "Redo", "Start over"], 500),
    (["Houses", "Remove No. 500", "Close"], 7),
    (["Hint"], 500),
    (["Houses"], 7),
    ([plot(1), "B", "E", "A", "T"], 1),
    ([css("#peg-0-0"), "Done"], 7),
    (["Next house"], 2),
  ]
  for (targets, house) in presses {
    for target in targets {
      elsewhere.press("x")
      tab.click(target)
      expect (target, last_house(newcomer)) == (target, house)
    }
  }
}

test "an address doesn't make its house the last played, even if it opens lit and saves its win" {
  tab = open_tab("/")
  store_visits(tab, [(2, Visit { walls: ["PAN"] })], last_house: 7)
  tab.visit("/?house=2")
  expect tab.is_visible("★ Gold star") and last_house(tab) == 7
}

// The other tests encode their saves, so they wouldn't notice if a field's saved name changed.
test "a save in today's form opens, and a field that it lacks has its default" {
  tab = open_tab("/")
  store_text(
    tab,
    `{"visits":[[1,{"walls":["BOLD"]}],[500,{"is_removed":true}],[13,{}],[77,{"hints":5}]]}`,
  )
  tab.reload()
  expect roof(tab).number == 1 and walls(tab).starts_with("BOLD ")
  expect look_at_lane(tab) == ["13", "77"] and lane_awards(tab) == ["5 hints"]
}

// A new word list can lower a house's allowance.
test "a save with too many repairs keeps its word, and the oldest repairs that are allowed" {
  tab = open_tab("/")
  store_visits(tab, [(1, Visit { walls: ["BOLD", "BAT"] })])
  tab.reload()
  expect walls(tab).starts_with("BOLD BAT")
  store_visits(tab, [(1, Visit { walls: ["BOLD", "CAT"] })])
  tab.reload()
  expect walls(tab) == "BOLD CAD DAC DACS SDACS" and repairs_left(tab) == 0
}

// A new word list can light walls that were saved unlit, or give them a par that they meet.
test "a house that opens lit keeps that win and its star, though no move is made" {
  set_time_limit(120s)
  win = Win { words: ["BEAT", "BAT", "TAB", "TABS", "STABS"], repairs: 0, has_star: false }
  tab = open_tab("/?house=2")
  store_visits(tab, [(1, Visit { walls: ["BEAT"], best: each(none, some(win)) })])
  if each(true, false) { tab.visit("/?house=1") } else { go_to_house(tab, 1) }
  expect tab.is_visible("★ A perfect house! ★")
  for label in ["Play again", "Houses"] { tab.click(label) }
  expect tab.texts(css(".plot.lit small")) == ["BEAT BAT TAB TABS STABS"]
  expect tab.count(css(".star")) == 1
}

test "tabs share a house's walls, and leave other houses alone" {
  set_time_limit(120s)
  (first, second, elsewhere) = (open_tab("/"), open_tab("/"), open_tab("/?house=2"))
  spell(elsewhere, "p")
  spell(first, "bold")
  repair(second, 1, 1, "a")
  expect walls(first).starts_with("BOLD BAD") and first.is_disabled("Undo")
  expect walls(elsewhere).starts_with("P__") and elsewhere.is_enabled("Undo")
}

test "the game goes on when nothing can be saved" {
  tab = open_tab("/")
  tab.set_storage_full(true)
  spell(tab, "bold")
  expect walls(tab).starts_with("BOLD")
}

test "muting is remembered" {
  tab = open_tab("/")
  tab.click("Mute")
  tab.reload()
  tab.click("Unmute")
  expect tab.is_visible("Mute")
}

test "clicking and typing at random never breaks the page" {
  set_time_limit(120s)
  tab = open_tab("/")
  spell(tab, "poet")
  tab.run_random_steps(80)
}

fn expect_shown(tab: BrowserTab, game: Game) {
  expect walls(tab) == game.sign.texts().join(" ") and repairs_left(tab) == game.repairs_left()
  expect tab.texts(css(".tag")) == game.sign.repairs().map(it => "was {Char(it.was)}")
  expect lit_rooms(tab).size == game.sign.walls.count(wall => wall.is_lit())
}

test "after any moves and a reload, the page shows what the proved rules give" {
  set_time_limit(120s)
  tab = open_tab("/?house=7")
  spell(tab, "beat")
  var model = house_at(7).puzzle().fresh_game.resumed(["BEAT"])
  var rng = random.new(7), refusals = 0, refunds = 0
  for _ in 0..30 {
    room = rng.below(5)
    spot = Spot { room, peg: rng.below(model.sign.walls[room].pegs.size) }
    key = "AEST_"[rng.below(if room == 0 { 4 } else { 5 })]
    repair(tab, room, spot.peg, if key == '_' { "backspace" } else { "{Char(key)}".lower_ascii() })
    refunded = model.put(spot, Letter.of(key)) catch _ {
      refusals += 1
      []
    }

    refunds += refunded.size
    expect_shown(tab, model)
    told = refund_notice(tab) else ""
    expect told.is_empty() == refunded.is_empty()
    expect refunded.size < 2 or told.starts_with("{refunded.size} repairs")
    for later in 1..5 {
      expect told.contains("19{5 + later}0s") == refunded.any(it => it.spot.room == later)
    }

    if not refunded.is_empty() { wait(5s) }
  }

  expect refusals > 0 and refunds > 0 and model.sign.repair_count() > 0
  tab.reload()
  expect_shown(tab, model)
}

test "a letter goes on the selected peg, and the selection and the glow move on as they should" {
  set_time_limit(120s)
  chosen = each(2, 4)
  tab = open_tab("/?house={chosen}")
  var model = house_at(chosen).puzzle().fresh_game
  sizes = model.sign.history.sizes()
  last_peg = Spot { room: 0, peg: sizes[0] - 1 }
  var spot = Spot { room: 0, peg: 0 }, typed_at: Spot? = none
  var rng = random.new(chosen), wraps = 0, erased_after_wrap = 0, glows = 0
  for _ in 0..40 {
    follows_last_letter = typed_at.take() == last_peg
    by_tray = rng.chance(0.5) and not model.sign.is_lit()
    choice = rng.below(if follows_last_letter { 4 } else { 10 })
    if choice == 0 {
      if by_tray { tab.click("Erase") } else { tab.press("backspace") }
      if follows_last_letter {
        spot = last_peg
        erased_after_wrap += 1
      } else if spot.room == 0 and model.sign.peg(spot).found is none {
        spot.peg = max(spot.peg - 1, 0)
      }

      _ = model.put(spot, none)
    } else if choice == 1 {
      spot = Spot { room: if rng.chance(0.3) { 1 } else { 0 }, peg: rng.below(3) }
      pick(tab, spot.room, spot.peg)
    } else if choice == 2 {
      tab.press("right")
      spot.peg = min(spot.peg + 1, sizes[spot.room] - 1)
    } else {
      letter = Char("AEST"[rng.below(4)])
      if by_tray { tab.click("{letter}") } else { tab.press("{letter}".lower_ascii()) }
      _ = model.put(spot, Letter.of("{letter}"[0])) catch _ { [] }
      typed_at = spot
      if spot == last_peg { wraps += 1 }
      if spot.room == 0 { spot.peg = (spot.peg + 1) % sizes[0] }
    }

    expect tab.attribute(css(".peg[aria-pressed=true]"), "id") == "peg-{spot.room}-{spot.peg}"
    expect walls(tab) == model.sign.texts().join(" ")
    if not model.sign.is_lit() {
      glowing = tab.texts(css(".helpful")).sorted()
      expect glowing == model.helpful_letters(spot).map(it => "{Char(it)}").sorted()
      glows += glowing.size
    }
  }

  expect wraps > 1 and erased_after_wrap > 0 and glows > 0
}

// After Undo or Redo, the walls and the selected peg settle what the next key does.
fn seen(tab: BrowserTab) -> (Text, Text?) { (walls(tab), helpers.selected(tab)) }

test "after any moves, Undo returns to just before the last one, and Redo to just before Undo" {
  set_time_limit(120s)
  tab = open_tab("/?house=2")
  var past = List<(Text, Text?)>(), undone = List<(Text, Text?)>()
  var rng = random.new(2), now = seen(tab), redo_count = 0
  for _ in 0..50 {
    before = copy now
    choice = rng.below(12)
    if choice < 3 and past.pop() is some(earlier) {
      tab.click("Undo")
      now = seen(tab)
      expect now == earlier
      undone.push(before)
    } else if choice < 5 and undone.pop() is some(later) {
      tab.click("Redo")
      now = seen(tab)
      expect now == later
      past.push(before)
      redo_count += 1
    } else {
      press_anything(tab, edit rng)
      now = seen(tab)
      if now.0 != before.0 {
        past.push(before)
        undone.clear()
      }
    }

    if rng.chance(0.4) {
      look_around(tab, edit rng)
      expect seen(tab) == now
    }

    expect tab.is_disabled("Undo") == past.is_empty()
    expect tab.is_disabled("Redo") == undone.is_empty()
  }

  expect redo_count > 0
  while past.pop() is some(earlier) {
    tab.click("Undo")
    expect seen(tab) == earlier
  }
}

fn press_anything(tab: BrowserTab, edit rng: random.Rng) {
  match rng.below(8) {
    0 => tab.click("Start over")
    1 => pick(tab, rng.below(2), rng.below(3))
    2 | 3 => tab.press("backspace")
    else => tab.press(["j", "q", "x"][rng.below(3)])
  }
}

// Uses the masthead, without leaving the house.
fn look_around(tab: BrowserTab, edit rng: random.Rng) {
  detours: List<List<Text>> = [
    ["Houses", "Close"],
    ["Houses", plot(roof(tab).number)],
    ["How to play", "Close"],
    ["Mute", "Unmute"],
  ]
  for target in detours[rng.below(detours.size)] { tab.click(target) }
}
