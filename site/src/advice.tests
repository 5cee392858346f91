import ./street { house_at }

test praise {
  2, 1, true  => "You lit the house with 2 repairs. You already have this house's star."
  2, 1, false => "You lit the house with 2 repairs. For a star, find a way with 1 repair."
  1, 1, true  => "You lit the house with 1 repair. That matches the game's best."
  0, 1, true  => "You lit the house with no repairs. That beats the game's best with everyday words!"
}

test "the advice names the oldest dark room, and only offers a repair if one is left" {
  game = house_at(1).puzzle().fresh_game
  selected = Spot { room: 1, peg: 0 }
  expect for_game(game.resumed(["BOLD"]), selected, 0, false)
    == "BLD isn't in the word list. Choose a new letter for the selected one, or pick another."
  expect for_game(game.resumed(["BOLD", "BOY"]), selected, 0, false)
    == "SYOBS isn't in the word list. Change a repair, take one back, or try another first word."
}
