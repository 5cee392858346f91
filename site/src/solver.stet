// Finds the cheapest way to light the rest of a house, from every word on every wall.
//
// It works back from the last room. Comparing every pair of words on two walls would be slow, so
// each word is filed under all of its patterns: CAT is under CAT, CA?, C?T, C?? and so on. A wall
// is n repairs from a word if they share a pattern with n gaps.
import ./accident { Accident, letters_of, spelling, spells }
import ./sign { History, Room, Sign, follows, room_count }
import ./wall { Peg, Wall }
import ./words { Vocabulary }

part proofs/solver

// Of two routes with as many repairs, the one with more familiar words is the cheaper.
pub data Cost { repairs: Int = 0, rare_words: Int = 0 }
pub Cost is Ordered

// A word for each room, from some room to the last.
pub data Route { words: List<Text>, cost: Cost }

// The best way on from a word. The cost includes that word's own rarity.
data Step { next: Text?, cost: Cost }

pub type Routes {
  pub readonly history: History,
  pub readonly vocabulary: Vocabulary,
  steps: List<Map<Text, Step>>,
}
  claim @steps.size == room_count
  claim every room, steps in @steps { beats_signs(steps, @history, @vocabulary, room) }

pub fn solve(history: History, vocabulary: Vocabulary) -> Routes {
  claim result.history == history and result.vocabulary == vocabulary

  sizes = history.sizes()
  var steps: List<Map<Text, Step>> = [last_steps(history, vocabulary)]
  for room, accident in reverse history.accidents {
    invariant every index, known in steps { beats_signs(known, history, vocabulary, room + index) }

    earlier = steps_before(steps[0], accident, vocabulary, sizes[room])
    proof one_room_earlier(history, vocabulary, room, sizes[room], earlier, steps[0])
    steps.insert(0, earlier)
  }

  Routes { history, vocabulary, steps }
}

// The cheapest route from `word` in `room`, or none if it isn't a word that fits that wall.
pub fn Routes.from(self, room: Room, word: Str) -> Route? {
  // Any way of lighting the house with that word in that room takes at least as many later repairs.
  claim every sign: Sign {
    if sign.solves_with(@history, @vocabulary) and sign.walls[room].shows(word) {
      result is some(route) and route.cost.repairs <= sign.repairs_after(room)
    }
  }

  first = try @steps[room].get(word)
  var path: List<Text> = [word]
  for index, steps in @steps[room..] {
    if steps[path[index]].next is some(next) { path.push(next) }
  }

  Route { words: path, cost: first.cost }
}

// The cheapest route from each first word, if it has only everyday words. The cheapest come first.
pub fn Routes.everyday(self) -> List<Route> {
  @steps[0].keys()
    .filter_map(word => @from(0, word))
    .filter(route => route.cost.rare_words == 0)
    .sorted_by(route => route.cost.repairs)
}

// A solution that no other in these words beats. Of those, its first word is first in the alphabet.
pub fn Routes.best(self) -> Sign {
  claim result.solves_with(@history, @vocabulary)
  claim every sign: Sign {
    if sign.solves_with(@history, @vocabulary) { result.repair_count() <= sign.repair_count() }
  }

  claim every sign: Sign {
    if sign.solves_with(@history, @vocabulary) and sign.repair_count() <= result.repair_count() {
      result.walls[0].text() <= sign.walls[0].text()
    }
  }

  first_steps = @steps[0]
  word =
    first_steps.keys().min_by(it => (first_steps[it].cost.repairs, it)) else panic("a word fits")
  route = @from(0, word) else panic("each first word has a route")

  // Any solution costs at least what its first word's route does, and no route is cheaper than
  // this.
  prove every _, step in first_steps { route.cost.repairs <= step.cost.repairs }
  prove every sign: Sign {
    if sign.solves_with(@history, @vocabulary) { route.cost.repairs <= sign.repair_count() }
  } by {
    prove sign.walls[0].shows_listed_word()
    prove route.cost.repairs <= sign.repairs_after(0)
  }

  // One that's as cheap has a first word that tied with this one, and lost by the alphabet.
  prove every other, step in first_steps { step.cost.repairs > route.cost.repairs or word <= other }
  prove every sign: Sign {
    if sign.solves_with(@history, @vocabulary) and sign.repair_count() <= route.cost.repairs {
      word <= sign.walls[0].text()
    }
  } by {
    prove sign.walls[0].shows_listed_word()
    prove sign.walls[0].shows(sign.walls[0].text())
    prove first_steps.get(sign.walls[0].text()) is some(step)
      and step.cost.repairs <= sign.repairs_after(0)
  }

  best = Sign.showing(@history, route.words)
  is_solution = best.is_lit() and best.walls.all(wall => @vocabulary.has(wall.text()))
  if not is_solution or best.walls[0].text() != word or best.repair_count() != route.cost.repairs {
    panic("a route lights the house, with as many repairs as it says")
  }

  best
}

fn last_steps(history: History, vocabulary: Vocabulary) -> Map<Text, Step> {
  claim beats_signs(result, history, vocabulary, room_count - 1)

  Map.of(
    vocabulary.of_size(history.sizes()[room_count - 1]),
    word => (word, Step { next: none, cost: Cost { rare_words: rarity(word) } }),
  )
}

fn steps_before(
  later: Map<Text, Step>,
  accident: Accident,
  vocabulary: Vocabulary,
  size: Size,
) -> Map<Text, Step> {
  claim has_best_steps(result, vocabulary, size, accident, later)

  masks = masks_for(accident.size_after(size))
  cheapest = cheapest_by_pattern(later, masks)
  listed = vocabulary.of_size(size)
  var steps = Map<Text, Step>()
  for index, word in listed {
    invariant every done in listed[..index] { steps.has(done) }
    invariant every done, step in steps { beats_walls(step, done, accident, later) }

    found = spelling(accident.apply(letters_of(word)))
    var step = cheapest_step(pack(found), masks, cheapest)
    step.cost.rare_words += rarity(word)
    proof every_wall_is_tried(step, word, accident, found, later, masks, cheapest)
    steps[word] = step
  }

  steps
}

fn cheapest_by_pattern(steps: Map<Text, Step>, masks: [Mask]) -> Map<u32, Step> {
  claim are_filed(result, steps, masks)

  var cheapest = Map<u32, Step>()
  for word, step in steps {
    invariant every done, its_step in steps {
      _rest.has(done) or is_filed(cheapest, done, its_step, masks)
    }

    spec before = cheapest
    bits = pack(word)
    for index, mask in masks {
      invariant is_filed(cheapest, word, step, masks[..index])
      invariant every key, was in before {
        cheapest.get(key) is some(now) and now.cost.repairs <= was.cost.repairs
      }

      pattern = bits & mask.kept
      if cheapest.get(pattern) is some(known) and known.cost <= step.cost { continue }
      cheapest[pattern] = Step { next: word, cost: step.cost }
    }
  }

  cheapest
}

fn cheapest_step(found: u32, masks: [Mask], cheapest: Map<u32, Step>) -> Step {
  claim beats_patterns(result, found, masks, cheapest)

  var best: Step? = none
  for index, mask in masks {
    invariant beats_patterns(best, found, masks[..index], cheapest)

    step = cheapest.get(found & mask.kept) else continue
    cost = Cost { ..step.cost, repairs: step.cost.repairs + mask.gaps }
    if best is some(known) and known.cost <= cost { continue }
    best = Step { next: step.next, cost }
  }

  best else panic("every word matches the pattern that's all gaps")
}

fn rarity(word: Str) -> Int {
  if words.is_everyday(word) { 0 } else { 1 }
}

// A packed word has five bits for each letter, from 1 for A to 26 for Z, and 0 is a gap.
const letter_bits = 5
const whole_letter: u32 = 0b11111

fn pack(word: Str) -> u32 {
  claim result == packed(word.bytes)

  var bits: u32 = 0
  for byte in word.bytes { bits = (bits << letter_bits) | (u32(byte) & whole_letter) }

  bits
}

data Mask { kept: u32, gaps: Int }

// Every way to leave gaps in a word of this size.
fn masks_for(size: Int) -> List<Mask> {
  claim has_every_mask(result, size)

  if size == 0 { return [Mask { kept: 0, gaps: 0 }] }
  masks_for(size - 1).flat_map(mask => [
    Mask { kept: (mask.kept << letter_bits) | whole_letter, gaps: mask.gaps },
    Mask { kept: mask.kept << letter_bits, gaps: mask.gaps + 1 },
  ])
}
