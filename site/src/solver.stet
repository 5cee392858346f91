// Finds the cheapest way to light the rest of a house, from every word on every wall.
//
// It works back from the last room. Comparing every pair of words on two walls would be slow, so
// each word is filed under all of its patterns: CAT is under CAT, CA?, C?T, C?? and so on. A wall
// is n repairs from a word if they share a pattern with n gaps.
import ./accident { Accident, letters_of, spelling }
import ./sign { History, Room, room_count }
import ./words

// Of two routes with as many repairs, the one with more familiar words is the cheaper.
pub data Cost { repairs: Int = 0, rare_words: Int = 0 }
pub Cost is Ordered

// A word for each room, from some room to the last.
pub data Route { words: List<Text>, cost: Cost }

// The best way on from a word. The cost includes that word's own rarity.
data Step { next: Text?, cost: Cost }

pub type Routes { steps: List<Map<Text, Step>> }

pub fn solve(history: History) -> Routes {
  sizes = history.sizes()
  last_words = words.of_size(sizes[room_count - 1])
  var steps: List<Map<Text, Step>> = [
    Map.of(
      last_words,
      word => (word, Step { next: none, cost: Cost { rare_words: rarity(word) } }),
    ),
  ]
  for room, accident in reverse history.accidents {
    steps.insert(0, steps_before(steps[0], accident, sizes[room]))
  }

  Routes { steps }
}

// The cheapest route from `word` in `room`, or none if it isn't a word that fits that wall.
pub fn Routes.from(self, room: Room, word: Str) -> Route? {
  first = try @steps[room].get(word)
  var path: List<Text> = [word]
  for index, steps in @steps[room..] {
    if steps[path[index]].next is some(next) { path.push(next) }
  }

  Route { words: path, cost: first.cost }
}

// The cheapest route from each first word, if it has only everyday words. The cheapest come first.
pub fn Routes.everyday(self) -> List<Route> {
  @steps[0].keys()
    .filter_map(word => @from(0, word))
    .filter(route => route.cost.rare_words == 0)
    .sorted_by(route => route.cost.repairs)
}

fn steps_before(later: Map<Text, Step>, accident: Accident, size: Size) -> Map<Text, Step> {
  masks = masks_for(accident.size_after(size))
  cheapest = cheapest_by_pattern(later, masks)
  Map.of(words.of_size(size), word => {
    found = spelling(accident.apply(letters_of(word)))
    var step = cheapest_step(pack(found), masks, cheapest)
    step.cost.rare_words += rarity(word)
    (word, step)
  })
}

fn cheapest_by_pattern(steps: Map<Text, Step>, masks: [Mask]) -> Map<u32, Step> {
  var cheapest = Map<u32, Step>()
  for word, step in steps {
    packed = pack(word)
    for mask in masks {
      pattern = packed & mask.kept
      if cheapest.get(pattern) is some(known) and known.cost <= step.cost { continue }
      cheapest[pattern] = Step { next: word, cost: step.cost }
    }
  }

  cheapest
}

fn cheapest_step(found: u32, masks: [Mask], cheapest: Map<u32, Step>) -> Step {
  var best: Step? = none
  for mask in masks {
    step = cheapest.get(found & mask.kept) else continue
    cost = Cost { ..step.cost, repairs: step.cost.repairs + mask.gaps }
    if best is some(known) and known.cost <= cost { continue }
    best = Step { next: step.next, cost }
  }

  best else panic("every word matches the pattern that's all gaps")
}

fn rarity(word: Str) -> Int {
  if words.is_everyday(word) { 0 } else { 1 }
}

// A packed word has five bits for each letter, from 1 for A to 26 for Z, and 0 is a gap.
const letter_bits = 5
const whole_letter: u32 = 0b11111

fn pack(word: Str) -> u32 {
  var packed: u32 = 0
  for byte in word.bytes {
    packed = (packed << letter_bits) | (u32(byte) & whole_letter)
  }

  packed
}

data Mask { kept: u32, gaps: Int }

// Every way to leave gaps in a word of this size.
fn masks_for(size: Int) -> List<Mask> {
  if size == 0 { return [Mask { kept: 0, gaps: 0 }] }
  masks_for(size - 1).flat_map(mask => [
    Mask { kept: (mask.kept << letter_bits) | whole_letter, gaps: mask.gaps },
    Mask { kept: mask.kept << letter_bits, gaps: mask.gaps + 1 },
  ])
}
