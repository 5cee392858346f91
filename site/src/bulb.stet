// Gives out each hint a step at a time, and remembers how far it got.
import ./hint { Hint }
import ./sign { Sign, Spot }

// Two hints are the same if they have the same topic.
pub type Topic =
  | clue(word: Text)
  | take_back(walls: List<Text>, spot: Spot)
  | repair(walls: List<Text>, spot: Spot, letter: u8)

pub fn topic_of(hint: Hint, sign: Sign) -> Topic {
  match hint {
    :start_with(word) | :give_up(word) => :clue(word)
    :take_back(spot) => :take_back(sign.texts(), spot)
    :repair(spot, word) => :repair(sign.texts(), spot, word[spot.peg])
  }
}

fn Topic.last_step(self) -> Size {
  match self {
    :clue(word) => word.size
    :take_back(_, _) => 1
    :repair(_, _, _) => 2
  }
}

pub type Bulb { reached: Map<Topic, Size> }

pub fn Bulb.new() -> Bulb {
  claim every topic: Topic { result.step(topic) == 0 }

  Bulb { reached: Map() }
}

// Steps are counted from 1, and this is 0 for a hint that hasn't been given.
pub fn Bulb.step(self, topic: Topic) -> Size { @reached.get(topic) else 0 }

// Asks for the hint that's due, and returns whether that reached a new step.
pub fn Bulb.press(edit self, topic: Topic, is_showing: Bool) -> Bool {
  spec before = (old self).step(topic)
  spec last = match topic {
    :clue(word) => word.size
    :take_back(_, _) => 1
    :repair(_, _, _) => 2
  }

  claim result == (before < last and (is_showing or before == 0))

  // No step is skipped, forgotten or new twice, and no other hint moves on.
  claim @step(topic) == if result { before + 1 } else { before }
  claim every other: Topic { other == topic or @step(other) == (old self).step(other) }

  step = @step(topic)
  if step >= topic.last_step() or (step > 0 and not is_showing) { return false }
  @reached[topic] = step + 1
  true
}
