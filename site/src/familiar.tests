import ./street { house_at }

fn way_from(house: Int, walls: [Text]) -> Text? {
  puzzle = house_at(house).puzzle()
  game = puzzle.fresh_game.resumed(walls)
  familiar_way(game.sign, game.allowance(), puzzle.routes).map(way => way.texts().join(" "))
}

test "a familiar way may cost more than the cheapest, but not more than the allowance" {
  expect way_from(10, ["EAT"]) == "EAT EAT EATS SEATS SETS"
  expect way_from(9, ["COOL"]) is none
}

test "there's no familiar way without a first word" {
  expect way_from(1, [each("____", "PLO_", "PLOQ")]) is none
}
