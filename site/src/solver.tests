import ./samples { history }
import ./sign { Sign }

test "a route can begin in any room, but only at a word" {
  routes = solve(history, :listed)
  expect routes.from(0, "CART")
    == Route { words: ["CART", "ART", "ARTS", "RATS", "RAT"], cost: Cost {} }
  expect routes.from(3, "BATH") == Route { words: ["BATH", "BAT"], cost: Cost {} }
  expect routes.from(0, "CRAT") is none and routes.from(0, "CAT") is none
}

test "each route lights the house, with as many repairs as it says" {
  routes = solve(history, :listed).everyday()
  expect routes.size > 100
  for route in routes {
    sign = Sign.showing(history, route.words)
    expect sign.texts() == route.words and route.words.all(word => words.is_everyday(word))
    expect sign.repair_count() == route.cost.repairs
  }
}

fn differences(a: Str, b: Str) -> Int {
  var count = 0
  for index in 0..a.size {
    if a[index] != b[index] { count += 1 }
  }

  count
}

test "the costs agree with a search of every pair of words" {
  small = History { size: 3, accidents: [:swap(0, 1), :add_s(0), :fall(2), :swap(0, 2)] }
  routes = solve(small, :listed)
  var later = words.of_size(3).map(word => (word, 0))
  for room, size in reverse [3, 3, 4, 3] {
    later = words.of_size(size).map(word => {
      found = spelling(small.accidents[room].apply(letters_of(word)))
      var fewest = Int.max_value()
      for (next, repairs) in later { fewest = min(fewest, differences(found, next) + repairs) }
      (word, fewest)
    })

    for (word, repairs) in later { expect routes.from(room, word)?.cost.repairs == repairs }
  }
}
