// The sign through all five decades, and how a change to it ripples forward.
import ./accident { Accident, Letter, letters_of, spells }
import ./wall { Peg, Wall, keeps_surviving_repairs, repairs_dont_grow }
import ./words { Vocabulary }

pub const room_count = 5

// Rooms are counted from 0, the oldest.
pub type Room = Int where 0 <= it < room_count

pub data Spot { room: Room, peg: Size }

// The oldest wall has `size` pegs, and `accidents[room]` happens just after that room's decade.
pub data History { size: Size, accidents: List<Accident> } where accidents.size == room_count - 1

// How many pegs each of the five walls has.
pub fn History.sizes(self) -> List<Size> {
  claim result.size == room_count
  claim every sign: Sign {
    if sign.history == self {
      every room in 0..room_count { sign.walls[room].pegs.size == result[room] }
    }
  }

  var sizes: List<Size> = [@size]
  for room, accident in @accidents {
    invariant every sign: Sign {
      if sign.history == self {
        every done, size in sizes { sign.walls[done].pegs.size == size }
      }
    }

    sizes.push(accident.size_after(sizes[room]))
  }

  sizes
}

pub data Repair { spot: Spot, was: Letter, now: Letter }

pub type Sign { pub readonly history: History, pub readonly walls: List<Wall> }
  claim @walls.size == room_count and @walls[0].pegs.size == @history.size
  // Spelling the first word is never a repair.
  claim every peg in @walls[0].pegs { peg.repair is none }
  // Each later wall begins as the one before it ended, repairs included, after one accident.
  claim every room in 1..room_count {
    follows(@walls[room - 1], @history.accidents[room - 1], @walls[room])
  }

pub spec fn follows(earlier: Wall, accident: Accident, later: Wall) -> Bool {
  later.pegs.size == accident.size_after(earlier.pegs.size)
    and later.found() == accident.apply(earlier.letters())
}

pub spec fn Sign.is_fresh(self) -> Bool {
  @repair_count() == 0 and every peg in @walls[0].pegs { peg.found is none }
}

pub fn Sign.new(history: History) -> Sign {
  claim result.history == history
  claim result.is_fresh()

  bare = Wall { pegs: List.filled(history.size, Peg { found: none }) }
  var walls = List.filled(room_count, bare)
  ripple(edit walls, history, from: 0)
  Sign { history, walls }
}

// All that putting `letter` at `spot` does to a sign. The claims on Sign settle the rest.
pub spec fn is_change(before: Sign, after: Sign, spot: Spot, letter: Letter?) -> Bool {
  after.history == before.history
    // A change never affects an earlier decade.
    and (every room in 0..spot.room { after.walls[room] == before.walls[room] })
    and changes_one_peg(before.walls[spot.room], after.walls[spot.room], spot, letter)
    // A later repair is dropped exactly when its letter is no longer there.
    and every room in spot.room + 1..room_count {
      keeps_surviving_repairs(before.walls[room], after.walls[room])
    }
}

spec fn changes_one_peg(before: Wall, after: Wall, spot: Spot, letter: Letter?) -> Bool {
  after.pegs.size == before.pegs.size and every index, was in before.pegs {
    now = after.pegs[index]
    if index != spot.peg or (spot.room > 0 and was.found is none) {
      now == was
    } else if spot.room == 0 {
      now.found == letter and now.repair is none
    } else {
      now.found == was.found and now.repair == if letter == was.found { none } else { letter }
    }
  }
}

// Respelling the first word, taking a repair back and recarving one never cost a repair.
pub spec fn is_free(sign: Sign, spot: Spot, letter: Letter?) -> Bool {
  peg = sign.walls[spot.room].pegs.get(spot.peg) else return true
  spot.room == 0 or letter is none or letter == peg.found or peg.repair is not none
}

// Hangs a letter in the oldest room, or repairs one in a later room. None takes the letter down, or
// takes the repair back. A later peg that's bare has nothing to repair, and stays bare.
pub fn Sign.put(edit self, spot: Spot, letter: Letter?) {
  claim is_change(old self, self, spot, letter)
  claim @repair_count() <= old @repair_count() + 1
  claim if is_free(old self, spot, letter) { @repair_count() <= old @repair_count() }

  spec earlier = @walls
  if edit @walls[spot.room].pegs.get(spot.peg) is some(peg) {
    peg = if spot.room == 0 { Peg { found: letter } } else { repaired(peg.found, letter) }
  }

  ripple(edit @walls, @history, from: spot.room)

  // The cost is proved a wall at a time. Only the changed one can gain a repair.
  prove @walls[spot.room].repair_count() <= earlier[spot.room].repair_count() + 1
  prove if is_free(old self, spot, letter) {
    @walls[spot.room].repair_count() <= earlier[spot.room].repair_count()
  }
}

// The sign as it would be after `put`.
pub fn Sign.changed(self, spot: Spot, letter: Letter?) -> Sign {
  claim is_change(self, result, spot, letter)

  var changed = self
  changed.put(spot, letter)
  changed
}

fn repaired(found: Letter?, letter: Letter?) -> Peg {
  if found is none or letter == found { Peg { found } } else { Peg { found, repair: letter } }
}

fn ripple(edit walls: List<Wall>, history: History, from: Room) {
  require walls.size == room_count
  claim walls.size == room_count
  claim every room in 0..=from { walls[room] == (old walls)[room] }
  claim every room in from + 1..room_count {
    follows(walls[room - 1], history.accidents[room - 1], walls[room])
      and keeps_surviving_repairs((old walls)[room], walls[room])
      and walls[room].repair_count() <= (old walls)[room].repair_count()
  }

  for room in from + 1..room_count {
    letters = history.accidents[room - 1].apply(walls[room - 1].letters())
    walls[room] = walls[room].inheriting(letters)
  }
}

// There's a text for each of the five walls, which spells it.
pub spec fn Sign.reads(self, texts: [Text]) -> Bool {
  texts.size == room_count
    and every room in 0..room_count { spells(texts[room], @walls[room].letters()) }
}

// Hangs the first text, and makes whatever repairs the later walls need to show the others.
pub fn Sign.showing(history: History, texts: [Text]) -> Sign {
  claim result.history == history

  // Any sign comes back from its texts, with the same repairs.
  claim every saved: Sign {
    if saved.history == history and saved.reads(texts) { result == saved }
  }

  var sign = Sign(history)
  for room in 0..min(texts.size, room_count) {
    invariant every saved: Sign {
      if saved.history == history and saved.reads(texts) { agree_before(sign, saved, room) }
    }

    sign.spell(room, texts[room])
  }

  sign
}

spec fn agree_before(a: Sign, b: Sign, end: Int) -> Bool {
  a.history == b.history
    and every room in 0..min(end, room_count) { a.walls[room] == b.walls[room] }
}

fn Sign.spell(edit self, room: Room, text: Str) {
  claim @history == old @history
  claim every saved: Sign {
    if agree_before(old self, saved, room) and spells(text, saved.walls[room].letters()) {
      agree_before(self, saved, room + 1)
    }
  } by {
    same_past_leaves_same_letters(self, saved, room)
  }

  for peg, letter in letters_of(text) {
    invariant agree_before(self, old self, room)
    invariant every saved: Sign {
      if agree_before(old self, saved, room) and spells(text, saved.walls[room].letters()) {
        every index in 0..peg {
          @walls[room].pegs.get(index) == saved.walls[room].pegs.get(index)
        }
      }
    }

    @put(Spot { room, peg }, letter)
    prove every saved: Sign {
      if agree_before(old self, saved, room) and spells(text, saved.walls[room].letters()) {
        @walls[room].pegs.get(peg) == saved.walls[room].pegs.get(peg)
      }
    } by {
      same_past_leaves_same_letters(self, saved, room)
    }
  }
}

proof fn same_past_leaves_same_letters(a: Sign, b: Sign, room: Room) {
  require agree_before(a, b, room)
  claim a.walls[room].pegs.size == b.walls[room].pegs.size
  claim room == 0 or a.walls[room].found() == b.walls[room].found()
}

pub fn Sign.peg(self, spot: Spot) -> Peg { @walls[spot.room].pegs[spot.peg] }

pub fn Sign.texts(self) -> List<Text> {
  claim @reads(result)

  @walls.map(wall => wall.text())
}

pub fn Sign.is_lit(self) -> Bool {
  claim result == every room in 0..5 { @walls[room].shows_listed_word() }

  @walls.all(wall => wall.is_lit())
}

pub spec fn Sign.solves(self, history: History) -> Bool {
  @history == history and every wall in @walls { wall.shows_listed_word() }
}

pub spec fn Sign.solves_with(self, history: History, vocabulary: Vocabulary) -> Bool {
  @solves(history) and every wall in @walls {
    every word: Text {
      if wall.shows(word) { vocabulary.has(word) }
    }
  }
}

pub spec fn Sign.repairs_after(self, room: Room) -> Int {
  @walls[room + 1..].sum(wall => wall.repair_count())
}

pub fn Sign.repair_count(self) -> Int { @walls.sum(wall => wall.repair_count()) }

pub spec fn Sign.has_repair(self, repair: Repair) -> Bool {
  @walls[repair.spot.room].pegs.get(repair.spot.peg) is some(peg)
    and peg.found == repair.was
    and peg.repair == repair.now
}

pub proof fn dropped_repair_lost_its_letter(
  before: Sign,
  after: Sign,
  spot: Spot,
  letter: Letter?,
  repair: Repair,
) {
  require is_change(before, after, spot, letter)
  require before.has_repair(repair) and not after.has_repair(repair) and repair.spot != spot
  claim repair.spot.room > spot.room
  claim after.walls[repair.spot.room].pegs.get(repair.spot.peg) is some(peg)
    and peg.found != repair.was
}

// Each repair is in a later room than those before it, or further right, so none is there twice.
pub spec fn is_oldest_first(repairs: [Repair]) -> Bool {
  every later in 0..repairs.size {
    every earlier in 0..later {
      is_before(repairs[earlier].spot, repairs[later].spot.room, repairs[later].spot.peg)
    }
  }
}

spec fn is_before(spot: Spot, room: Int, peg: Int) -> Bool {
  spot.room < room or (spot.room == room and spot.peg < peg)
}

spec fn lists_repairs_before(sign: Sign, repairs: [Repair], room: Int, peg: Int) -> Bool {
  is_oldest_first(repairs) and every repair: Repair {
    repairs.has(repair) == (sign.has_repair(repair) and is_before(repair.spot, room, peg))
  }
}

pub fn Sign.repairs(self) -> List<Repair> {
  claim every repair: Repair { result.has(repair) == @has_repair(repair) }
  claim is_oldest_first(result)
  claim result.size == @repair_count()

  var repairs = List<Repair>()
  for room, wall in @walls {
    invariant repairs.size == @walls[..room].sum(it => it.repair_count())

    for index, peg in wall.pegs {
      invariant lists_repairs_before(self, repairs, room, index)
      invariant repairs.size
        == @walls[..room].sum(it => it.repair_count())
          + wall.pegs[..index].count(it => it.repair is not none)

      if peg.found is some(was) and peg.repair is some(now) {
        repairs.push(Repair { spot: Spot { room, peg: index }, was, now })
      }
    }
  }

  repairs
}

// The first word is the same, no repair is new, and any that's gone came after all that are kept.
pub spec fn lacks_only_latest_repairs(before: Sign, after: Sign) -> Bool {
  after.history == before.history and after.walls[0] == before.walls[0] and every kept: Repair {
    if after.has_repair(kept) {
      before.has_repair(kept) and every gone: Repair {
        if before.has_repair(gone) and not after.has_repair(gone) {
          is_before(kept.spot, gone.spot.room, gone.spot.peg)
        }
      }
    }
  }
}

pub fn Sign.keep_oldest_repairs(edit self, limit: Size) {
  claim lacks_only_latest_repairs(old self, self)
  claim @repair_count() == min(old @repair_count(), limit)
  claim if old @repair_count() <= limit { self == old self }

  while @repair_count() > limit { @take_back_latest_repair() }
}

fn Sign.take_back_latest_repair(edit self) {
  claim lacks_only_latest_repairs(old self, self)
  claim @repair_count() == old @repair_count() - 1

  latest = @repairs().last() else panic("there's a repair to take back")
  spec before = self
  @put(latest.spot, none)

  // The later walls had no repairs, so this refunds none.
  prove every room in latest.spot.room + 1..room_count {
    every index, peg in before.walls[room].pegs {
      if peg.found is some(was) and peg.repair is some(now) {
        not before.has_repair(Repair { spot: Spot { room, peg: index }, was, now })
      }
    }
  }

  prove every room in latest.spot.room + 1..room_count {
    before.walls[room].repair_count() == 0 and @walls[room].repair_count() == 0
  }

  // Its own wall differs in just that peg.
  spec (earlier, wall, at) =
    (before.walls[latest.spot.room], @walls[latest.spot.room], latest.spot.peg)
  prove wall.pegs == earlier.pegs[..at] + [wall.pegs[at]] + earlier.pegs[at + 1..]
  prove wall.repair_count() == earlier.repair_count() - 1
}
