import random
import ./accident { Letter, letters_of }
import ./advice { explain_hint }
import ./street { house_at }
import ./words

fn hang(edit game: Game, word: Str) {
  for peg, letter in letters_of(word) { _ = game.put(Spot { room: 0, peg }, letter) }
}

fn follow(edit game: Game, hint: Hint) {
  match hint {
    :start_with(word) | :give_up(word) => hang(edit game, word)
    :take_back(spot) => _ = game.put(spot, none)
    :repair(spot, word) => _ = game.put(spot, Letter.of(word[spot.peg]))
  }
}

// Hangs any word, and makes a few repairs, which light their rooms where they can.
fn muddle(edit game: Game, first_words: [Text], edit rng: random.Rng) {
  hang(edit game, first_words[rng.below(first_words.size)])
  for _ in 0..rng.between(0, game.allowance()) {
    room = rng.between(1, 4)
    spot = Spot { room, peg: rng.below(game.sign.walls[room].pegs.size) }
    _ = game.put(spot, rng.choice(game.helpful_letters(spot)) else 'Q')
  }
}

test "following the hints lights the house from any muddle, and no hint is refused" {
  number = each(1..=14)
  puzzle = house_at(number).puzzle()
  first_words = words.of_size(house_at(number).history.size)
  var rng = random.new(number)
  for _ in 0..40 {
    var game = copy puzzle.fresh_game
    muddle(edit game, first_words, edit rng)

    // At worst there's a new first word, and then each repair is taken back and made again.
    for _ in 0..1 + 2 * game.allowance() {
      next = hint_for(game, puzzle.routes)
      expect (next is none) == game.sign.is_lit()
      if next is some(hint) { follow(edit game, hint) }
    }

    expect game.sign.is_lit() and hint_for(game, puzzle.routes) is none
  }
}

// It's proved that only a word that can't work is given up. This shows that every such word is.
test "the hints light the house with the player's word, or say that it needs too many repairs" {
  set_time_limit(120s)
  house = house_at(each(9, 10, 11))
  puzzle = house.puzzle()
  var given_up = 0, kept = 0
  for word in words.of_size(house.history.size) {
    var game = puzzle.fresh_game.resumed([word])
    if hint_for(game, puzzle.routes) is some(hint)
        and explain_hint(hint, 1, game).starts_with("{word} needs more repairs") {
      expect hint is :give_up(_)
      given_up += 1
      continue
    }

    for _ in 0..game.allowance() {
      if hint_for(game, puzzle.routes) is some(hint) { follow(edit game, hint) }
    }

    expect game.sign.is_lit() and game.sign.texts()[0] == word
    kept += 1
  }

  expect given_up > 10 and kept > 10
}

test "hints that begin on a familiar way stay with everyday words, and take no more repairs" {
  number = each(1, 4, 7, 10, 11, 588)
  puzzle = house_at(number).puzzle()
  first_words = words.of_size(house_at(number).history.size)
  var rng = random.new(number), followed = 0
  for _ in 0..300 {
    var game = copy puzzle.fresh_game
    muddle(edit game, first_words, edit rng)
    way = familiar_way(game, puzzle.routes) else continue
    for _ in 0..2 * game.allowance() {
      hint = hint_for(game, puzzle.routes) else break
      expect hint is :repair(_, word) and words.is_everyday(word)
      expect hint_for(puzzle.fresh_game.resumed(game.sign.texts()), puzzle.routes) == hint
      follow(edit game, hint)
    }

    expect game.sign.is_lit() and game.sign.repair_count() <= way.repair_count()
    expect game.sign.walls[0] == way.walls[0]
    followed += 1
  }

  expect followed > 0
}

test "a house that's lit with a rare word has no hint, though it has a familiar way" {
  puzzle = house_at(1).puzzle()
  game = puzzle.fresh_game.resumed(["GOAL"])
  expect game.sign.is_lit() and familiar_way(game, puzzle.routes)?.repair_count() == 1
  expect hint_for(game, puzzle.routes) is none
}

test "letters that aren't a word aren't said to need repairs" {
  puzzle = house_at(9).puzzle()
  game = puzzle.fresh_game.resumed([each("JAZ_", "JAZQ")])
  expect hint_for(game, puzzle.routes) == some(:start_with("BEAT"))
}
