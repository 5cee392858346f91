// Finds a way to light the house that keeps all the player's work, and adds only everyday words.
import ./accident { letters_of, spelling, spells }
import ./sign { Repair, Room, Sign, Spot, follows, room_count }
import ./solver { Routes }
import ./wall { Wall }
import ./words { Vocabulary }

// The way lights the house within the limit on repairs, keeps the player's first word and every
// repair that they've made, and has everyday words in all four later rooms.
pub spec fn is_familiar(way: Sign, sign: Sign, limit: Int) -> Bool {
  way.solves(sign.history)
    and way.repair_count() <= limit
    and way.walls[0] == sign.walls[0]
    and (every repair: Repair {
      if sign.has_repair(repair) { way.has_repair(repair) }
    })
    and every room in 1..room_count {
      any word: Text { words.is_everyday(word) and way.walls[room].shows(word) }
    }
}

// Of those with the fewest repairs, it's the first in the word list's order. That order doesn't
// depend on the walls, so hints never go back and forth between two ways.
pub fn familiar_way(sign: Sign, limit: Int, routes: Routes) -> Sign? {
  require routes.history == sign.history and routes.vocabulary == :listed
  claim if result is some(found) { is_familiar(found, sign, limit) }
  claim every way: Sign {
    if is_familiar(way, sign, limit) {
      result is some(found) and found.repair_count() <= way.repair_count()
    }
  }

  first_word = sign.walls[0].text()
  choices = sign.walls.map(wall => Vocabulary.everyday.of_size(wall.pegs.size))

  // Every familiar way is among those that the routes bound and that the search tries.
  prove every way: Sign {
    if is_familiar(way, sign, limit) {
      way.solves_with(sign.history, :listed)
        and way.walls[0].shows(first_word)
        and way.repairs_after(0) == way.repair_count()
        and builds_on(way, sign, choices)
    }
  } by {
    prove way.walls[0].shows_listed_word()

    // The claim of `sizes` says that signs with one history have walls of the same sizes.
    sizes = sign.history.sizes()
    prove every room in 0..room_count { way.walls[room].pegs.size == sign.walls[room].pegs.size }
  }

  cheapest = try routes.from(0, first_word)
  for budget in cheapest.cost.repairs..=limit {
    invariant every way: Sign {
      if is_familiar(way, sign, limit) { way.repair_count() >= budget }
    }

    later = words_after(sign, routes, choices, 0, first_word, budget) else continue
    best = Sign.showing(sign.history, [first_word] + later)
    is_sound = best.is_lit()
      and best.repair_count() <= budget
      and best.walls[0] == sign.walls[0]
      and sign.repairs().all(repair => best.repairs().has(repair))
      and best.walls[1..].all(wall => words.is_everyday(wall.text()))
    if not is_sound { panic("the words that were found make a familiar way") }
    return best
  }

  none
}

// The way lights the house with the sign's repairs, and with each later room's word from its
// choices.
spec fn builds_on(way: Sign, sign: Sign, choices: [List<Text>]) -> Bool {
  way.solves(sign.history)
    and choices.size == room_count
    and (every repair: Repair {
      if sign.has_repair(repair) { way.has_repair(repair) }
    })
    and every room in 1..room_count {
      any word in choices[room] { way.walls[room].shows(word) }
    }
}

// One of its choices for each room after the one that shows `word`. They keep the sign's repairs,
// and take no more than `budget` with those counted.
fn words_after(
  sign: Sign,
  routes: Routes,
  choices: [List<Text>],
  room: Room,
  word: Str,
  budget: Int,
) -> List<Text>? {
  require routes.history == sign.history and routes.vocabulary == :listed
  claim result is not none or every way: Sign {
    if builds_on(way, sign, choices) and way.walls[room].shows(word) {
      way.repairs_after(room) > budget
    }
  }

  if room == room_count - 1 {
    return if budget >= 0 { [] } else { none }
  }

  found = spelling(sign.history.accidents[room].apply(letters_of(word)))
  for index, next in choices[room + 1] {
    invariant every way: Sign {
      if builds_on(way, sign, choices) and way.walls[room].shows(word) {
        every tried in choices[room + 1][..index] {
          if way.walls[room + 1].shows(tried) { way.repairs_after(room) > budget }
        }
      }
    }

    left = budget - differences(found, next)

    // A way through `next` keeps this wall's repairs, and spends just what was taken off the
    // budget.
    prove every way: Sign {
      if builds_on(way, sign, choices)
          and way.walls[room].shows(word)
          and way.walls[room + 1].shows(next) {
        way.solves_with(sign.history, :listed)
          and keeps_repairs(sign.walls[room + 1], found, next)
          and way.repairs_after(room) - way.repairs_after(room + 1) == budget - left
          and way.repairs_after(room + 1) >= 0
      }
    } by {
      wall = way.walls[room + 1]
      prove way.walls[room].letters() == letters_of(word)
      prove follows(way.walls[room], sign.history.accidents[room], wall)
      prove is_recarved(wall, found, next)
      prove way.repairs_after(room) == wall.repair_count() + way.repairs_after(room + 1)
      prove every at, peg in sign.walls[room + 1].pegs {
        if peg.found is some(was) and peg.repair is some(now) {
          way.has_repair(Repair { spot: Spot { room: room + 1, peg: at }, was, now })
        }
      }
    }

    if left < 0 or not keeps_repairs(sign.walls[room + 1], found, next) { continue }

    // Everyday words can't do better than the whole list does.
    onward = routes.from(room + 1, next) else continue
    if onward.cost.repairs > left { continue }
    if words_after(sign, routes, choices, room + 1, next, left) is some(rest) {
      return [next] + rest
    }
  }

  none
}

// The wall's decade found the one text, and its repairs made the other.
spec fn is_recarved(wall: Wall, found: Str, word: Str) -> Bool {
  spells(found, wall.found()) and wall.shows(word)
}

fn differences(found: Str, word: Str) -> Int {
  claim every wall: Wall {
    if is_recarved(wall, found, word) { result == wall.repair_count() }
  }

  var count = 0
  for index in 0..found.size {
    invariant every wall: Wall {
      if is_recarved(wall, found, word) {
        count == wall.pegs[..index].count(peg => peg.repair is not none)
      }
    }

    if found[index] != word[index] { count += 1 }
  }

  count
}

// Whether a wall that began as `found`, and was repaired into `word`, has this wall's repairs.
fn keeps_repairs(wall: Wall, found: Str, word: Str) -> Bool {
  for index, peg in wall.pegs {
    if peg.repair is some(now) and (peg.found != found[index] or now != word[index]) {
      return false
    }
  }

  true
}
