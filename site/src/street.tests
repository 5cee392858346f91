test "each of the first houses allows a few repairs" {
  puzzles = first_houses.map(house => house.puzzle())
  expect first_houses.all(house => is_worth_playing(house.history))
  expect puzzles.map(it => it.fresh_game.allowance()) == [2, 2, 2, 2, 1, 2, 3, 2, 1, 2, 3, 1]
  expect puzzles.map(it => it.par) == [0, 0, 0, 0, 0, 0, 2, 1, 0, 1, 2, 0]
}

test "every accident fits its wall, and every wall fits a word" (number: HouseNumber) {
  history = house_at(number).history
  sizes = history.sizes()
  expect sizes.all(size => 3 <= size <= 5)
  for room, accident in history.accidents { expect accident.fits(sizes[room]) }
}

test "a house that's made from its number can be lit with a few repairs" {
  set_time_limit(120s)
  for number in 13..53 {
    puzzle = house_at(number).puzzle()
    expect puzzle.fresh_game.sign.history == house_at(number).history
    expect max(1, puzzle.par) <= puzzle.fresh_game.allowance() <= 4
  }
}

// The very cheapest route from LLAMA has LAMA and LAMAS, which are rare.
test "par counts an everyday solution whose first word has a cheaper route by rare words" {
  house = house_at(24)
  sign = Sign.showing(house.history, ["LLAMA", "LLAMA", "LLAMA", "LAMB", "LAMBS"])
  expect sign.texts().all(word => words.is_everyday(word)) and sign.repair_count() == 1
  puzzle = house.puzzle()
  expect puzzle.par == 1 and puzzle.fresh_game.allowance() == 3
}

// Links and saved walls name a house only by its number.
test "a number always means the same accidents" {
  expect house_at(13).history
    == History { size: 3, accidents: [:swap(1, 2), :add_s(0), :fall(2), :add_s(0)] }
  expect house_at(500).history
    == History { size: 5, accidents: [:fall(0), :add_s(4), :swap(0, 4), :swap(0, 2)] }
  expect house_at(99_999).history
    == History { size: 3, accidents: [:add_s(3), :swap(1, 2), :swap(0, 1), :fall(0)] }
}

test "an S is only added in front or at the end, since its caption says one or the other" {
  for number in 1..=500 {
    history = house_at(number).history
    for room, accident in history.accidents {
      if accident is :add_s(peg) { expect peg == 0 or peg == history.sizes()[room] }
    }
  }
}
