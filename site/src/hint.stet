// Suggests one move, keeping as many of the player's own rooms as it can.
import ./game { Game }
import ./sign { Sign, Spot, room_count }
import ./solver { Routes }

// `give_up` says that the player's first word can't work, and offers one that can.
pub type Hint =
  | start_with(word: Text)
  | give_up(word: Text)
  | take_back(spot: Spot)
  | repair(spot: Spot, word: Text)

// It's none once the house is lit.
pub fn hint_for(game: Game, routes: Routes) -> Hint? {
  require routes.history == game.sign.history and routes.vocabulary == :listed
  claim if result is some(:give_up(_)) { first_word_cant_work(game) }
  claim if result is some(:start_with(word) | :give_up(word)) { game.solution.walls[0].shows(word) }

  goal = nearest_solution(game, routes) else {
    word = game.solution.walls[0].text()
    return if is_too_dear(game, routes) { :give_up(word) } else { :start_with(word) }
  }

  (made, needed) = (game.sign.repairs(), goal.repairs())

  // Taking back comes first, so that there's always a repair to spend.
  if made.first_where(repair => not needed.has(repair)) is some(wasted) {
    return :take_back(wasted.spot)
  }

  next = try needed.first_where(repair => not made.has(repair))
  :repair(next.spot, goal.walls[next.spot.room].text())
}

// The first wall shows a word, and every way to light the house with it is over the allowance.
spec fn first_word_cant_work(game: Game) -> Bool {
  game.sign.walls[0].shows_listed_word() and every sign: Sign {
    if sign.solves(game.sign.history) and sign.walls[0] == game.sign.walls[0] {
      sign.repair_count() > game.allowance()
    }
  }
}

fn is_too_dear(game: Game, routes: Routes) -> Bool {
  first_wall = game.sign.walls[0]
  route = routes.from(0, first_wall.text()) else return false
  first_wall.is_lit() and route.cost.repairs > game.allowance()
}

// The solution within the allowance that shares the most rooms with the sign, from the oldest on.
fn nearest_solution(game: Game, routes: Routes) -> Sign? {
  texts = game.sign.texts()
  for room in reverse 0..room_count {
    route = routes.from(room, texts[room]) else continue
    goal = Sign.showing(game.sign.history, texts[..room] + route.words)
    if goal.is_lit() and goal.repair_count() <= game.allowance() { return goal }
  }

  none
}

pub fn Hint.spot(self) -> Spot {
  match self {
    :start_with(_) | :give_up(_) => Spot { room: 0, peg: 0 }
    :take_back(spot) | :repair(spot, _) => spot
  }
}
