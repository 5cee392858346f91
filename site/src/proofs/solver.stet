// Why no way of lighting a house is cheaper than the solver's route.
//
// A wall's repairs make a mask, with a gap for each. The letters that its decade found and the word
// that it shows share that mask's pattern, so the solver tried that word, at just that cost.
part of solver

spec fn packed(bytes: [u8]) -> u32 {
  last = bytes.last() else return 0
  (packed(bytes[..bytes.size - 1]) <<% letter_bits) | (u32(last) & whole_letter)
}

// The bits of the letters that weren't repaired.
spec fn kept_bits(pegs: [Peg]) -> u32 {
  last = pegs.last() else return 0
  shifted = kept_bits(pegs[..pegs.size - 1]) <<% letter_bits
  if last.repair is none { shifted | whole_letter } else { shifted }
}

spec fn is_mask_of(mask: Mask, pegs: [Peg]) -> Bool {
  mask.kept == kept_bits(pegs) and mask.gaps == pegs.count(peg => peg.repair is not none)
}

spec fn has_every_mask(masks: [Mask], size: Int) -> Bool {
  every pegs: List<Peg> {
    if pegs.size == size {
      any mask in masks { is_mask_of(mask, pegs) }
    }
  }
}

proof fn repairs_keep_the_pattern(found: [u8], shown: [u8], pegs: [Peg]) {
  require found.size == pegs.size and shown.size == pegs.size
  require every index, peg in pegs {
    if peg.repair is none { found[index] == shown[index] }
  }

  claim packed(found) & kept_bits(pegs) == packed(shown) & kept_bits(pegs)

  if pegs.size > 0 {
    end = pegs.size - 1
    repairs_keep_the_pattern(found[..end], shown[..end], pegs[..end])
  }
}

// Each of the word's patterns has a step that's at least as cheap as its own.
spec fn is_filed(cheapest: Map<u32, Step>, word: Str, step: Step, masks: [Mask]) -> Bool {
  every mask in masks {
    cheapest.get(packed(word.bytes) & mask.kept) is some(filed)
      and filed.cost.repairs <= step.cost.repairs
  }
}

spec fn are_filed(cheapest: Map<u32, Step>, steps: Map<Text, Step>, masks: [Mask]) -> Bool {
  every word, step in steps { is_filed(cheapest, word, step, masks) }
}

// Nothing that's filed under a pattern of `found` is cheaper to reach than this step.
spec fn beats_patterns(step: Step?, found: u32, masks: [Mask], cheapest: Map<u32, Step>) -> Bool {
  every mask in masks {
    if cheapest.get(found & mask.kept) is some(filed) {
      step is some(best) and best.cost.repairs <= filed.cost.repairs + mask.gaps
    }
  }
}

// No repairs to the wall after `word` lead on more cheaply than this step does.
spec fn beats_walls(step: Step, word: Str, accident: Accident, later: Map<Text, Step>) -> Bool {
  every earlier: Wall {
    every wall: Wall {
      every next, onward in later {
        if earlier.shows(word) and follows(earlier, accident, wall) and wall.shows(next) {
          step.cost.repairs <= wall.repair_count() + onward.cost.repairs
        }
      }
    }
  }
}

proof fn every_wall_is_tried(
  step: Step,
  word: Str,
  accident: Accident,
  found: Str,
  later: Map<Text, Step>,
  masks: [Mask],
  cheapest: Map<u32, Step>,
) {
  require spells(found, accident.apply(letters_of(word)))
  require has_every_mask(masks, found.size) and are_filed(cheapest, later, masks)
  require beats_patterns(step, packed(found.bytes), masks, cheapest)
  claim beats_walls(step, word, accident, later)

  prove every earlier: Wall {
    every wall: Wall {
      every next, onward in later {
        if earlier.shows(word) and follows(earlier, accident, wall) and wall.shows(next) {
          step.cost.repairs <= wall.repair_count() + onward.cost.repairs
        }
      }
    }
  } by {
    prove earlier.letters() == letters_of(word)
    repairs_keep_the_pattern(found.bytes, next.bytes, wall.pegs)
  }
}

spec fn has_best_steps(
  steps: Map<Text, Step>,
  vocabulary: Vocabulary,
  size: Size,
  accident: Accident,
  later: Map<Text, Step>,
) -> Bool {
  every word: Text {
    if vocabulary.has(word) and word.size == size {
      steps.get(word) is some(step) and beats_walls(step, word, accident, later)
    }
  }
}

// Every lit sign's word in this room has a step, which costs no more than its later repairs do.
spec fn beats_signs(
  steps: Map<Text, Step>,
  history: History,
  vocabulary: Vocabulary,
  room: Int,
) -> Bool {
  0 <= room < room_count and every sign: Sign {
    every word: Text {
      if sign.solves_with(history, vocabulary) and sign.walls[room].shows(word) {
        steps.get(word) is some(step) and step.cost.repairs <= sign.repairs_after(room)
      }
    }
  }
}

proof fn one_room_earlier(
  history: History,
  vocabulary: Vocabulary,
  room: Room,
  size: Size,
  steps: Map<Text, Step>,
  later: Map<Text, Step>,
) {
  require beats_signs(later, history, vocabulary, room + 1)
  require has_best_steps(steps, vocabulary, size, history.accidents[room], later)
  require every sign: Sign {
    if sign.history == history { sign.walls[room].pegs.size == size }
  }

  claim beats_signs(steps, history, vocabulary, room)

  prove every sign: Sign {
    every word: Text {
      if sign.solves_with(history, vocabulary) and sign.walls[room].shows(word) {
        steps.get(word) is some(step) and step.cost.repairs <= sign.repairs_after(room)
      }
    }
  } by {
    wall = sign.walls[room + 1]
    prove vocabulary.has(word)
    prove follows(sign.walls[room], history.accidents[room], wall)

    // `beats_walls` covers the first of these terms, and `later` the second.
    prove sign.repairs_after(room) == wall.repair_count() + sign.repairs_after(room + 1)
  }
}
