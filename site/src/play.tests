import random
import test_tabs { BrowserTab, css, open_tab, wait }
import ./helpers { lit_rooms, pick, refund_notice, repair, repairs_left, spell, walls }

with test_tabs

test "clicking and typing at random never breaks the page" {
  set_time_limit(120s)
  tab = open_tab("/")
  spell(tab, "poet")
  tab.run_random_steps(80)
}

fn expect_shown(tab: BrowserTab, game: Game) {
  expect walls(tab) == game.sign.texts().join(" ") and repairs_left(tab) == game.repairs_left()
  expect tab.texts(css(".tag")) == game.sign.repairs().map(it => "was {Char(it.was)}")
  expect lit_rooms(tab).size == game.sign.walls.count(wall => wall.is_lit())
}

test "after any moves and a reload, the page shows what the proved rules give" {
  set_time_limit(120s)
  tab = open_tab("/?house=7")
  spell(tab, "beat")
  var model = house_at(7).puzzle().fresh_game.resumed(["BEAT"])
  var rng = random.new(7), refusals = 0, refunds = 0
  for _ in 0..30 {
    room = rng.below(5)
    spot = Spot { room, peg: rng.below(model.sign.walls[room].pegs.size) }
    key = "AEST_"[rng.below(if room == 0 { 4 } else { 5 })]
    repair(tab, room, spot.peg, if key == '_' { "backspace" } else { "{Char(key)}".lower_ascii() })
    refunded = model.put(spot, Letter.of(key)) catch _ {
      refusals += 1
      []
    }

    refunds += refunded.size
    expect_shown(tab, model)
    told = refund_notice(tab) else ""
    expect told.is_empty() == refunded.is_empty()
    expect refunded.size < 2 or told.starts_with("{refunded.size} repairs")
    for later in 1..5 {
      expect told.contains("19{5 + later}0s") == refunded.any(it => it.spot.room == later)
    }

    if not refunded.is_empty() { wait(5s) }
  }

  expect refusals > 0 and refunds > 0 and model.sign.repair_count() > 0
  tab.reload()
  expect_shown(tab, model)
}

test "a letter goes on the selected peg, and the selection and the glow move on as they should" {
  set_time_limit(120s)
  chosen = each(2, 4)
  tab = open_tab("/?house={chosen}")
  var model = house_at(chosen).puzzle().fresh_game
  sizes = model.sign.history.sizes()
  last_peg = Spot { room: 0, peg: sizes[0] - 1 }
  var spot = Spot { room: 0, peg: 0 }, typed_at: Spot? = none
  var rng = random.new(chosen), wraps = 0, erased_after_wrap = 0, glows = 0
  for _ in 0..40 {
    follows_last_letter = typed_at.take() == last_peg
    by_tray = rng.chance(0.5) and not model.sign.is_lit()
    choice = rng.below(if follows_last_letter { 4 } else { 10 })
    if choice == 0 {
      if by_tray { tab.click("Erase") } else { tab.press("backspace") }
      if follows_last_letter {
        spot = last_peg
        erased_after_wrap += 1
      } else if spot.room == 0 and model.sign.peg(spot).found is none {
        spot.peg = max(spot.peg - 1, 0)
      }

      _ = model.put(spot, none)
    } else if choice == 1 {
      spot = Spot { room: if rng.chance(0.3) { 1 } else { 0 }, peg: rng.below(3) }
      pick(tab, spot.room, spot.peg)
    } else if choice == 2 {
      tab.press("right")
      spot.peg = min(spot.peg + 1, sizes[spot.room] - 1)
    } else {
      letter = Char("AEST"[rng.below(4)])
      if by_tray { tab.click("{letter}") } else { tab.press("{letter}".lower_ascii()) }
      _ = model.put(spot, Letter.of("{letter}"[0])) catch _ { [] }
      typed_at = spot
      if spot == last_peg { wraps += 1 }
      if spot.room == 0 { spot.peg = (spot.peg + 1) % sizes[0] }
    }

    expect tab.attribute(css(".peg[aria-pressed=true]"), "id") == "peg-{spot.room}-{spot.peg}"
    expect walls(tab) == model.sign.texts().join(" ")
    if not model.sign.is_lit() {
      glowing = tab.texts(css(".helpful")).sorted()
      expect glowing == model.helpful_letters(spot).map(it => "{Char(it)}").sorted()
      glows += glowing.size
    }
  }

  expect wraps > 1 and erased_after_wrap > 0 and glows > 0
}
