// Suggests one move, keeping as many of the player's own rooms as it can.
import ./game { Game }
import ./sign { Sign, Spot, room_count }
import ./solver { Routes }

pub type Hint = start_with(word: Text) | take_back(spot: Spot) | repair(spot: Spot, word: Text)

// It's none once the house is lit.
pub fn hint_for(game: Game, routes: Routes) -> Hint? {
  goal = nearest_solution(game, routes) else return :start_with(game.solution.walls[0].text())
  (made, needed) = (game.sign.repairs(), goal.repairs())

  // Taking back comes first, so that there's always a repair to spend.
  if made.first_where(repair => not needed.has(repair)) is some(wasted) {
    return :take_back(wasted.spot)
  }

  next = try needed.first_where(repair => not made.has(repair))
  :repair(next.spot, goal.walls[next.spot.room].text())
}

// The solution within the allowance that shares the most rooms with the sign, from the oldest on.
fn nearest_solution(game: Game, routes: Routes) -> Sign? {
  texts = game.sign.texts()
  for room in reverse 0..room_count {
    route = routes.from(room, texts[room]) else continue
    goal = Sign.showing(game.sign.history, texts[..room] + route.words)
    if goal.is_lit() and goal.repair_count() <= game.allowance() { return goal }
  }

  none
}

pub fn Hint.spot(self) -> Spot {
  match self {
    :start_with(_) => Spot { room: 0, peg: 0 }
    :take_back(spot) | :repair(spot, _) => spot
  }
}
