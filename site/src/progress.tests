import ./samples { history }

// History leaves RAT on the last wall, so BAT takes one repair and BIT takes two.
fn ending_in(last: Str) -> Sign { Sign.showing(history, ["CART", "ART", "ARTS", "RATS", last]) }

// Each try is a last wall, and the house's par at the time. A new word list can change that.
fn best_after(tries: [(Text, Int)]) -> (Text, Int, Bool)? {
  var progress = Progress {}
  for (last, par) in tries { progress.record(1, ending_in(last), par) }
  best = try progress.visit(1).best
  (best.words[4], best.repairs, best.has_star)
}

test best_after {
  [("RAX", 1)]                                     => none
  [("BIT", 1), ("RAX", 1)]                         => ("BIT", 2, false)
  [("BIT", 1), ("BAT", 1), ("CAT", 1), ("BIT", 1)] => ("BAT", 1, true)
}

test "a star outlasts a better win that misses a lower par" {
  expect best_after([("BIT", 2), ("BAT", 0)]) == ("BAT", 1, true)
}

test "a win that meets a higher par earns its star, though it's no better than the best" {
  expect best_after([("BAT", 0), (each("CAT", "BIT"), 2)]) == ("BAT", 1, true)
}

test "the lane has the first houses, and then each real one that's been played" {
  visits = Map.of([500, 3, 0, -1, 100_000, 13, 12], number => (number, Visit {}))
  expect Progress { visits }.lane() == [1, 2, 3, 4, 5, 6, 7, 8, 9, 10, 11, 12, 500, 13]
}

test "hints are counted through a win, and until the star" {
  var progress = Progress {}
  for (last, count) in [("RAX", 1), ("BIT", 2), ("BAT", 2), ("RAX", 2)] {
    progress.record(1, ending_in(last), 1)
    progress.count_hint(1)
    expect progress.visit(1).hints == count and progress.visit(2).hints == 0
  }
}

fn after_first_twelve(progress: Progress) -> List<HouseNumber> { progress.lane()[12..] }

test "a removed house leaves the lane in order, and a move or a hint puts it at the end" {
  var progress = Progress {}
  for number in [500, 13, 77, 900] { progress.record(number, ending_in("RAX"), 1) }
  progress.remove(500)
  progress.record(13, ending_in("BIT"), 1)
  expect after_first_twelve(progress) == [13, 77, 900] and progress.visit(500).walls.is_empty()
  if each(true, false) {
    progress.record(500, ending_in("RAX"), 1)
  } else {
    progress.count_hint(500)
  }

  expect after_first_twelve(progress) == [13, 77, 900, 500]
}

test "removing a house can't lose its star, or make it gold" {
  var progress = Progress {}
  progress.count_hint(500)
  progress.remove(500)
  progress.record(500, ending_in("BAT"), 1)
  progress.remove(500)
  expect progress.visit(500).star() == :silver and progress.visit(500).hints == 1
}

type Deed = move | hint | remove

test "the lane is a plain list of the houses played, through every save" (deeds: List<(Deed, u8)>) {
  var progress = Progress {}, lane = List<HouseNumber>()
  for (deed, drawn) in deeds {
    number = 13 + Int(drawn % 5)
    match deed {
      :move => progress.record(number, ending_in("RAX"), 1)
      :hint => progress.count_hint(number)
      :remove => progress.remove(number)
    }

    if deed == :remove {
      lane.retain(other => other != number)
    } else if not lane.has(number) {
      lane.push(number)
    }

    progress = json.decode<Progress>(json.encode(progress))
    expect after_first_twelve(progress) == lane
  }
}
