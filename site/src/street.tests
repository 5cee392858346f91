test "each of the first houses allows a few repairs" {
  puzzles = first_houses.map(house => house.puzzle())
  expect first_houses.all(house => is_worth_playing(house.history))
  expect puzzles.map(it => it.fresh_game.allowance()) == [2, 2, 2, 2, 1, 2, 3, 2, 1, 2, 3, 1]
  expect puzzles.map(it => it.par) == [0, 0, 0, 0, 0, 0, 2, 1, 0, 1, 2, 0]
}

test "every accident fits its wall, and every wall fits a word" (number: HouseNumber) {
  history = house_at(number).history
  sizes = history.sizes()
  expect sizes.all(size => 3 <= size <= 5)
  for room, accident in history.accidents { expect accident.fits(sizes[room]) }
}

test "a house that's made from its number can be lit with a few repairs" {
  set_time_limit(120s)
  for number in 13..53 {
    puzzle = house_at(number).puzzle()
    expect puzzle.fresh_game.sign.history == house_at(number).history
    expect max(1, puzzle.par) <= puzzle.fresh_game.allowance() <= 4
  }
}
