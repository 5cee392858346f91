// Suggests one move: along a familiar way if there is one, and otherwise along the way that keeps
// the most of the player's own rooms.
import ./familiar { familiar_way, is_familiar }
import ./game { Game }
import ./sign { Repair, Sign, Spot, room_count }
import ./solver { Routes }
import ./words

// `give_up` says that the player's first word can't work, and offers one that can.
pub type Hint =
  | start_with(word: Text)
  | give_up(word: Text)
  | take_back(spot: Spot)
  | repair(spot: Spot, word: Text)

pub fn hint_for(game: Game, routes: Routes) -> Hint? {
  require routes.history == game.sign.history and routes.vocabulary == :listed
  claim (result is none) == game.sign.is_lit()
  claim if result is some(:give_up(_)) { first_word_cant_work(game) }
  claim if result is some(:start_with(word) | :give_up(word)) { game.solution.walls[0].shows(word) }

  // While there's a familiar way, a hint leads along one that no other beats.
  spec has_familiar_way = any way: Sign { is_familiar(way, game) }
  claim if has_familiar_way and result is some(hint) {
    any way: Sign {
      is_cheapest_familiar(way, game) and leads_along(hint, way, game)
    }
  }

  // So it never names a rare word then, or asks the player to undo their work.
  claim if has_familiar_way and result is some(hint) {
    hint is :repair(_, word) and words.is_everyday(word)
  }

  if game.sign.is_lit() { return none }
  goal = familiar_way(game, routes) else nearest_solution(game, routes) else {
    word = game.solution.walls[0].text()
    return if is_too_dear(game, routes) { :give_up(word) } else { :start_with(word) }
  }

  (made, needed) = (game.sign.repairs(), goal.repairs())

  // Taking back comes first, so that there's always a repair to spend.
  if made.first_where(repair => not needed.has(repair)) is some(wasted) {
    return :take_back(wasted.spot)
  }

  next =
    needed.first_where(repair => not made.has(repair)) else panic("a dark house lacks a repair")
  :repair(next.spot, goal.walls[next.spot.room].text())
}

spec fn is_cheapest_familiar(way: Sign, game: Game) -> Bool {
  is_familiar(way, game) and every other: Sign {
    if is_familiar(other, game) { way.repair_count() <= other.repair_count() }
  }
}

// The hint names one of the way's repairs that the player hasn't made, and its word for that room.
spec fn leads_along(hint: Hint, way: Sign, game: Game) -> Bool {
  hint is :repair(spot, word) and way.walls[spot.room].shows(word) and any repair: Repair {
    repair.spot == spot and way.has_repair(repair) and not game.sign.has_repair(repair)
  }
}

// The first wall shows a word, and every way to light the house with it is over the allowance.
spec fn first_word_cant_work(game: Game) -> Bool {
  game.sign.walls[0].shows_listed_word() and every sign: Sign {
    if sign.solves(game.sign.history) and sign.walls[0] == game.sign.walls[0] {
      sign.repair_count() > game.allowance()
    }
  }
}

fn is_too_dear(game: Game, routes: Routes) -> Bool {
  first_wall = game.sign.walls[0]
  route = routes.from(0, first_wall.text()) else return false
  first_wall.is_lit() and route.cost.repairs > game.allowance()
}

// The solution within the allowance that shares the most rooms with the sign, from the oldest on.
fn nearest_solution(game: Game, routes: Routes) -> Sign? {
  texts = game.sign.texts()
  for room in reverse 0..room_count {
    route = routes.from(room, texts[room]) else continue
    goal = Sign.showing(game.sign.history, texts[..room] + route.words)
    if goal.is_lit() and goal.repair_count() <= game.allowance() { return goal }
  }

  none
}

pub fn Hint.spot(self) -> Spot {
  match self {
    :start_with(_) | :give_up(_) => Spot { room: 0, peg: 0 }
    :take_back(spot) | :repair(spot, _) => spot
  }
}
