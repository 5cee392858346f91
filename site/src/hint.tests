import random
import ./accident { Letter, letters_of }
import ./advice { explain_hint }
import ./game { Game }
import ./street { Puzzle, house_at }
import ./words

fn hint_to_light(game: Game, puzzle: Puzzle) -> Hint? {
  hint_for(game.sign, game.solution, puzzle.routes)
}

fn hint_to_star(game: Game, puzzle: Puzzle) -> Hint? {
  hint_for(game.sign, puzzle.best, puzzle.routes)
}

fn hang(edit game: Game, word: Str) {
  for peg, letter in letters_of(word) { _ = game.put(Spot { room: 0, peg }, letter) }
}

fn follow(edit game: Game, hint: Hint) {
  match hint {
    :start_with(word) | :give_up(word) => hang(edit game, word)
    :take_back(spot) => _ = game.put(spot, none)
    :repair(spot, word) => _ = game.put(spot, Letter.of(word[spot.peg]))
  }
}

// Hangs any word, and makes a few repairs, which light their rooms where they can.
fn muddle(edit game: Game, first_words: [Text], edit rng: random.Rng) {
  hang(edit game, first_words[rng.below(first_words.size)])
  for _ in 0..rng.between(0, game.allowance()) {
    room = rng.between(1, 4)
    spot = Spot { room, peg: rng.below(game.sign.walls[room].pegs.size) }
    _ = game.put(spot, rng.choice(game.helpful_letters(spot)) else 'Q')
  }
}

test "following the hints lights the house from any muddle, and no hint is refused" {
  number = each(1..=14)
  puzzle = house_at(number).puzzle()
  first_words = words.of_size(house_at(number).history.size)
  var rng = random.new(number)
  for _ in 0..40 {
    var game = copy puzzle.fresh_game
    muddle(edit game, first_words, edit rng)

    // At worst there's a new first word, and then each repair is taken back and made again.
    for _ in 0..1 + 2 * game.allowance() {
      next = hint_to_light(game, puzzle)
      expect (next is none) == game.sign.is_lit()
      if next is some(hint) { follow(edit game, hint) }
    }

    expect game.sign.is_lit() and hint_to_light(game, puzzle) is none
  }
}

// It's proved that only a word that can't work is given up. This shows that every such word is.
test "the hints light the house with the player's word, or say that it needs too many repairs" {
  set_time_limit(120s)
  house = house_at(each(9, 10, 11))
  puzzle = house.puzzle()
  var given_up = 0, kept = 0
  for word in words.of_size(house.history.size) {
    var game = puzzle.fresh_game.resumed([word])
    if hint_to_light(game, puzzle) is some(hint)
        and explain_hint(hint, 1, :light, game).starts_with("{word} needs more repairs") {
      expect hint is :give_up(_)
      given_up += 1
      continue
    }

    for _ in 0..game.allowance() {
      if hint_to_light(game, puzzle) is some(hint) { follow(edit game, hint) }
    }

    expect game.sign.is_lit() and game.sign.texts()[0] == word
    kept += 1
  }

  expect given_up > 10 and kept > 10
}

test "hints that begin on a familiar way stay with everyday words, and take no more repairs" {
  number = each(1, 4, 7, 10, 11, 588)
  puzzle = house_at(number).puzzle()
  first_words = words.of_size(house_at(number).history.size)
  var rng = random.new(number), followed = 0
  for _ in 0..300 {
    var game = copy puzzle.fresh_game
    muddle(edit game, first_words, edit rng)
    way = familiar_way(game.sign, game.allowance(), puzzle.routes) else continue
    for _ in 0..2 * game.allowance() {
      hint = hint_to_light(game, puzzle) else break
      expect hint is :repair(_, word) and words.is_everyday(word)
      expect hint_to_light(puzzle.fresh_game.resumed(game.sign.texts()), puzzle) == hint
      follow(edit game, hint)
    }

    expect game.sign.is_lit() and game.sign.repair_count() <= way.repair_count()
    expect game.sign.walls[0] == way.walls[0]
    followed += 1
  }

  expect followed > 0
}

test "a house that's lit with a rare word has no hint, though it has a familiar way" {
  puzzle = house_at(1).puzzle()
  game = puzzle.fresh_game.resumed(["GOAL"])
  expect game.sign.is_lit()
    and familiar_way(game.sign, game.allowance(), puzzle.routes)?.repair_count() == 1
  expect hint_to_light(game, puzzle) is none
}

test "letters that aren't a word aren't said to need repairs" {
  puzzle = house_at(9).puzzle()
  game = puzzle.fresh_game.resumed([each("JAZ_", "JAZQ")])
  expect hint_to_light(game, puzzle) == some(:start_with("BEAT"))
}

// Follows the hints until there are none, and returns whether they changed the first word.
fn follow_to_star(edit game: Game, puzzle: Puzzle) -> Bool {
  first_word = game.sign.texts()[0]

  // At worst there's a new first word, each repair is taken back, and the star's are made.
  for _ in 0..1 + game.allowance() + puzzle.par {
    follow(edit game, hint_to_star(game, puzzle) else break)
  }

  expect game.sign.is_lit() and game.sign.repair_count() <= puzzle.par
  expect hint_to_star(game, puzzle) is none
  game.sign.texts()[0] != first_word
}

test "following the hints earns the star from any muddle or win, and keeps a word that can" {
  number = each(1, 7, 8, 9, 10, 11, 13, 24, 588)
  puzzle = house_at(number).puzzle()
  first_words = words.of_size(house_at(number).history.size)
  fewest = Map.of(first_words, word => (word, puzzle.routes.from(0, word)?.cost.repairs else 99))
  able = first_words.filter(word => fewest[word] <= puzzle.par)
  var rng = random.new(number)
  for round in 0..60 {
    var game = copy puzzle.fresh_game
    muddle(edit game, if round % 2 == 0 { able } else { first_words }, edit rng)
    if round % 3 == 0 {
      while hint_to_light(game, puzzle) is some(hint) { follow(edit game, hint) }
    }

    is_able = able.has(game.sign.texts()[0])
    expect follow_to_star(edit game, puzzle) == not is_able
  }
}

test "the star's clue is to the first everyday word that can earn it" {
  (number, clue) = each((1, "BEAT"), (9, "MEAT"))
  puzzle = house_at(number).puzzle()
  expect hint_to_star(puzzle.fresh_game, puzzle) == some(:start_with(clue))
  expect hint_to_star(puzzle.fresh_game.resumed(["JAZZ"]), puzzle) == some(:give_up(clue))
}
