import ./samples { history }

// The R of CART is at both of these.
const early = Spot { room: 1, peg: 1 }
const late = Spot { room: 3, peg: 0 }

fn bare_game() -> Game {
  Game.of(Sign.showing(history, ["CART", "ART", "ARTS", "BATS"])) else panic("it's a solution")
}

// The walls are CART, ART, ARTS, HATS and HAT, and the one repair has been spent.
fn spent_game() -> Game {
  var game = bare_game()
  for peg, letter in "CART".bytes { _ = game.put(Spot { room: 0, peg }, Letter.of(letter)) }
  _ = game.put(late, 'H')
  game
}

expect Game.of(Sign.showing(history, ["CARD"])) is none
expect bare_game().repairs_left() == 1 and spent_game().repairs_left() == 0

test "a bare peg can't be repaired" {
  var game = bare_game()
  expect game.put(early, 'A') fails Refusal.bare_peg
}

test "with no repairs left, a new one is refused but an old one can be recarved" {
  var game = spent_game()
  expect game.put(Spot { room: 4, peg: 1 }, 'O') fails Refusal.no_repairs_left
  expect game.put(late, 'M') == []
  expect game.sign.texts() == ["CART", "ART", "ARTS", "MATS", "MAT"]
}

test "putting back the letter that was found costs nothing" {
  var game = spent_game()
  expect game.put(late, each(none, some('R'))) == []
  expect game.sign.texts() == ["CART", "ART", "ARTS", "RATS", "RAT"]
  expect game.repairs_left() == 1
}

test "taking a letter down refunds its repair" {
  var game = spent_game()
  expect game.put(Spot { room: 0, peg: 2 }, none) == [Repair { spot: late, was: 'R', now: 'H' }]
  expect game.repairs_left() == 1
}

test "an earlier repair to the same letter is paid for by the later one's refund" {
  var game = spent_game()
  expect game.put(early, 'C') == [Repair { spot: late, was: 'R', now: 'H' }]
  expect game.sign.texts() == ["CART", "ACT", "ACTS", "CATS", "CAT"]
  expect game.repairs_left() == 0
}

test "one move refunds each repair that was made to a letter, oldest first" {
  solution = Sign.showing(history, ["CART", "ACT", "ACTS", "BATS", "HAT"])
  var game = (Game.of(solution) else panic("it's a solution")).resumed(solution.texts())
  expect game.put(early, none) == [
    Repair { spot: late, was: 'C', now: 'B' },
    Repair { spot: Spot { room: 4, peg: 0 }, was: 'B', now: 'H' },
  ]
  expect game.repairs_left() == 3
}

test "a letter is helpful just when putting it is allowed, and makes a new word" {
  game = each(bare_game(), bare_game().resumed(["CAR_"]), spent_game())
  spot = each(Spot { room: 0, peg: 3 }, early, late, Spot { room: 4, peg: 1 })
  helpful = game.helpful_letters(spot)
  for letter in "ABCDEFGHIJKLMNOPQRSTUVWXYZ".bytes {
    var trial = copy game
    _ = trial.put(spot, letter) catch _ { expect not helpful.has(letter) }
    expect helpful.has(letter) == (trial != game and trial.sign.walls[spot.room].is_lit())
  }
}

// The claims say nothing about a call that panics, and a save may have been edited by hand.
fn reopened(walls: [Text]) -> Text { bare_game().resumed(walls).sign.texts().join(" ") }

test reopened {
  []                                     => "____ ___ ___S ___S ___"
  ["C_rT"]                               => "C__T __T __TS __TS __T"
  ["CARTWHEEL", ""]                      => "CART ART ARTS RATS RAT"
  ["ÉRT"]                                => "__RT _RT _RTS R_TS R_T"
  ["____", "ART", "___Y"]                => "____ ___ ___Y ___Y ___"
  ["CART", "ART", "ARTS", "RATS", "BAT", "X"] => "CART ART ARTS RATS BAT"
  ["CART", "ART", "ARTS", "RATS", "BIT"] => "CART ART ARTS RATS BAT"
}
