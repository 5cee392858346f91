import random
import test_tabs { BoundingBox, BrowserTab, css, open_tab, wait }
import ../progress { Visit }
import ./helpers {
  celebrated_star, far_houses, hint_count, is_within, message, open_on_phone, panel, pick, spell,
  spell_on_tray, walls,
}
import ./sample_saves { store_visits }

with test_tabs

// Nothing needs scrolling to, nothing is under the workbench, and a peg is large enough to tap.
fn expect_whole_game_in_view(tab: BrowserTab, width: Int, height: Int) {
  page = tab.bounding_box(css("main"))
  expect page.y == 0.0 and page.height <= F64(height)
  for part in tab.bounding_boxes(css("button, .effect, .advice, .hints")) {
    expect is_within(part, BoundingBox { x: 0.0, y: 0.0, width: F64(width), height: F64(height) })
  }

  workbench = tab.bounding_box(css(".workbench"))
  for peg in tab.bounding_boxes(css(".peg")) {
    expect peg.width >= 32.0 and peg.height >= 32.0 and not peg.overlaps(workbench)
  }

  (effects, gaps) = (tab.bounding_boxes(css(".effect")), tab.bounding_boxes(css(".between")))
  expect effects.size == 4
  for index, effect in effects { expect is_within(effect, gaps[index]) }
}

test "all five rooms and the tray fit a phone, a tablet and a laptop" {
  tab = open_tab("/?house=11")
  for (width, height) in [(360, 740), (768, 1024), (1366, 660)] {
    tab.resize(width, height)
    expect not tab.overflows_horizontally(css("html"))
    workbench = tab.bounding_box(css(".workbench"))
    expect workbench.y + workbench.height <= F64(height)
    for room in tab.bounding_boxes(css(".room")) {
      expect room.x >= 0.0 and room.x + room.width <= F64(width)
      expect room.y + room.height <= F64(height) and not room.overlaps(workbench)
    }
  }
}

test "a short phone shows all five walls and every key as a word is tapped out" {
  tab = open_on_phone(1, 375, height: 600)
  spell_on_tray(tab, "BOLD")
  expect walls(tab) == "BOLD BLD DLB DLBS SDLBS"
  workbench = tab.bounding_box(css(".workbench"))
  for peg in tab.bounding_boxes(css(".peg")) { expect peg.y >= 0.0 and not peg.overlaps(workbench) }
  for key in tab.bounding_boxes(css(".key")) { expect key.y + key.height <= 600.0 }
}

test "every upright phone from 375 by 600 up shows the whole game, dark or lit" {
  set_time_limit(120s)
  (house, word) = each((11, "abuse"), (588, ""), (1, "plot"))
  tab = open_on_phone(house, 375, height: 600)
  spell(tab, word)
  wait(1s)
  var rng = random.new(house)
  drawn_sizes = List.filled_by(6, _ => (rng.between(375, 480), rng.between(600, 940)))

  // The roof comes back at a height of 760.
  for (width, height) in drawn_sizes
      + [(375, 600), (480, 600), (600, 620), (375, 759), (375, 760), (480, 760), (600, 760)] {
    tab.resize(width, height)
    expect_whole_game_in_view(tab, width, height)
  }
}

test "P can be tapped on a narrow phone, in a house with four repairs" {
  key = open_on_phone(588, 320).bounding_box("P")
  expect key.x + key.width <= 320.0
}

// The page clips what's too wide, so `overflows_horizontally` wouldn't see this.
test "every button is within a phone's width, whatever the allowance" {
  set_time_limit(120s)
  (house, allowance) = each((5, 1), (1, 2), (11, 3), (588, 4))
  tab = open_on_phone(house, 320)
  expect tab.count(css(".hammer")) == allowance
  for width in [320, 340, 360, 390, 430] {
    tab.resize(width, 640)
    for button in tab.bounding_boxes(css("button")) {
      expect button.x >= 0.0 and button.x + button.width <= F64(width)
    }

    expect not tab.overflows_horizontally(css(".workbench, .repairs"))
  }
}

test "Done has a place of its own, and shifts no other button" {
  set_time_limit(120s)
  tab = open_on_phone(1, each(320, 375), height: 600)
  others = css(".tools button, .key")
  places = tab.bounding_boxes(others)
  spell(tab, "plot")
  pick(tab, 0, 0)
  done = tab.bounding_box("Done")
  expect tab.is_visible("Hint") and tab.bounding_boxes(others) == places
  expect done.width >= 32.0 and done.height >= 32.0 and not places.any(it => it.overlaps(done))
  expect not tab.overflows_horizontally(css(".done button, .erase"))
}

test "a short phone shows the whole game while hints lead to the star" {
  set_time_limit(120s)
  tab = open_on_phone(1, 375, height: 600)
  spell_on_tray(tab, "POET")
  for target in [css("#peg-1-1"), "O", "Hint", "Hint"] { tab.tap(target) }
  expect message(tab) == "POET can't earn the star. Try a first word that begins with BE."
  expect hint_count(tab) == "2 hints" and panel(tab) == :tray_with_done
  expect tab.count(css(".key")) == 27
  expect_whole_game_in_view(tab, 375, 600)
  spell_on_tray(tab, "BEA")
  expect walls(tab) == "BEAT BAT TAB TABS STABS" and panel(tab) == :tray_with_done
  tab.tap("T")
  expect celebrated_star(tab) == "★ Silver star" and hint_count(tab) == "2 hints"
  wait(1s)
  expect_whole_game_in_view(tab, 375, 600)
}

test "a short phone has room for the longest clues, four hammers and a large count" {
  set_time_limit(120s)
  (house, last_step) = each((11, "MUMMY needs more repairs"), (588, "Aim for"))
  tab = open_on_phone(house, 375, height: 600)
  store_visits(tab, [(11, Visit { hints: 120 }), (588, Visit { hints: 120 })])
  spell(tab, "mummy")
  for _ in 0..5 {
    tab.tap("Hint")
    expect_whole_game_in_view(tab, 375, 600)
  }

  expect message(tab).starts_with(last_step)
}

test "Share's toast leaves a short phone's pegs in view" {
  tab = open_on_phone(1, 375, height: 600)
  spell(tab, "plot")
  tab.tap("Share")
  wait(1s)
  toast = tab.bounding_box(css(".toast"))
  expect toast.y >= 0.0 and not tab.bounding_boxes(css(".peg")).any(peg => peg.overlaps(toast))
}

test "Remove can be tapped on a short phone, and covers nothing" {
  set_time_limit(120s)
  tab = open_on_phone(1, 375, height: 600)
  for number in [500, 13] {
    tab.visit("/?house={number}")
    spell_on_tray(tab, "QU")
  }

  tab.visit("/?house=1")
  tab.tap("Houses")
  wait(1s)
  for button in tab.bounding_boxes(css(".remove")) {
    expect button.width >= 32.0 and button.height >= 32.0
    expect not tab.bounding_boxes(css(".plot, .plot *")).any(part => part.overlaps(button))
  }

  expect not tab.overflows_horizontally(css("html, dialog, .plots"))
  tab.tap("Remove No. 500")
  expect far_houses(tab) == ["13"] and tab.address() == "/?house=1"
}
