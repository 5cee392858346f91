// Suggests one move: along a familiar way if there is one, and otherwise along the way that keeps
// the most of the player's own rooms.
import ./familiar { familiar_way, is_familiar }
import ./sign { Repair, Sign, Spot, room_count }
import ./solver { Routes }
import ./words

// `give_up` says that the player's first word can't work, and offers one that can.
pub type Hint =
  | start_with(word: Text)
  | give_up(word: Text)
  | take_back(spot: Spot)
  | repair(spot: Spot, word: Text)

// Hints aim to light the house with no more repairs than the `example` has. They offer its first
// word when the player's won't do.
pub fn hint_for(sign: Sign, example: Sign, routes: Routes) -> Hint? {
  require routes.history == sign.history and routes.vocabulary == :listed
  require example.history == sign.history and example.is_lit()
  claim (result is none) == (sign.is_lit() and sign.repair_count() <= example.repair_count())
  claim if result is some(:give_up(_)) { first_word_cant_work(sign, example.repair_count()) }
  claim if result is some(:start_with(word) | :give_up(word)) { example.walls[0].shows(word) }

  // A listed first word is never passed over without saying that it can't work.
  claim if result is some(:start_with(_)) { not sign.walls[0].shows_listed_word() }

  // While there's a familiar way, a hint leads along one that no other beats.
  spec has_familiar_way = any way: Sign { is_familiar(way, sign, example.repair_count()) }
  claim if has_familiar_way and result is some(hint) {
    any way: Sign {
      is_cheapest_familiar(way, sign, example.repair_count()) and leads_along(hint, way, sign)
    }
  }

  // So it never names a rare word then, or asks the player to undo their work.
  claim if has_familiar_way and result is some(hint) {
    hint is :repair(_, word) and words.is_everyday(word)
  }

  limit = example.repair_count()
  if sign.is_lit() and sign.repair_count() <= limit { return none }
  goal = familiar_way(sign, limit, routes) else nearest_solution(sign, limit, routes) else {
    word = example.walls[0].text()
    if not sign.walls[0].is_lit() { return :start_with(word) }
    if not is_too_dear(sign, limit, routes) { panic("a route within the limit is a solution") }
    return :give_up(word)
  }

  (made, needed) = (sign.repairs(), goal.repairs())

  // Taking back comes first, so that there's always a repair to spend.
  if made.first_where(repair => not needed.has(repair)) is some(wasted) {
    return :take_back(wasted.spot)
  }

  next = needed.first_where(repair => not made.has(repair)) else panic("the goal isn't yet met")
  :repair(next.spot, goal.walls[next.spot.room].text())
}

spec fn is_cheapest_familiar(way: Sign, sign: Sign, limit: Int) -> Bool {
  is_familiar(way, sign, limit) and every other: Sign {
    if is_familiar(other, sign, limit) { way.repair_count() <= other.repair_count() }
  }
}

// The hint names one of the way's repairs that the player hasn't made, and its word for that room.
spec fn leads_along(hint: Hint, way: Sign, sign: Sign) -> Bool {
  hint is :repair(spot, word) and way.walls[spot.room].shows(word) and any repair: Repair {
    repair.spot == spot and way.has_repair(repair) and not sign.has_repair(repair)
  }
}

// The first wall shows a word, and every way to light the house with it is over the limit.
spec fn first_word_cant_work(sign: Sign, limit: Int) -> Bool {
  sign.walls[0].shows_listed_word() and every way: Sign {
    if way.solves(sign.history) and way.walls[0] == sign.walls[0] { way.repair_count() > limit }
  }
}

fn is_too_dear(sign: Sign, limit: Int, routes: Routes) -> Bool {
  route = routes.from(0, sign.walls[0].text()) else return false
  route.cost.repairs > limit
}

// The solution within the limit that shares the most rooms with the sign, from the oldest on.
fn nearest_solution(sign: Sign, limit: Int, routes: Routes) -> Sign? {
  texts = sign.texts()
  for room in reverse 0..room_count {
    route = routes.from(room, texts[room]) else continue
    goal = Sign.showing(sign.history, texts[..room] + route.words)
    if goal.is_lit() and goal.repair_count() <= limit { return goal }
  }

  none
}

pub fn Hint.spot(self) -> Spot {
  match self {
    :start_with(_) | :give_up(_) => Spot { room: 0, peg: 0 }
    :take_back(spot) | :repair(spot, _) => spot
  }
}
