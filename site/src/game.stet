// One try at one house: the player's sign, and the allowance of repairs that it has to stay within.
import ./accident { Letter }
import ./sign {
  Repair, Sign, Spot, dropped_repair_lost_its_letter, is_change, is_free, is_oldest_first,
  lacks_only_latest_repairs,
}

pub type Refusal = bare_peg | no_repairs_left

pub type Game { pub readonly solution: Sign, pub readonly sign: Sign }
  // The allowance is the cost of a real solution to this same house, so it's always enough.
  claim @solution.is_lit() and @solution.history == @sign.history
  claim @sign.repair_count() <= @solution.repair_count()

// The solver proposes a solution, and needn't be trusted, since one that isn't lit gives none.
pub fn Game.of(solution: Sign) -> Game? {
  claim (result is not none) == solution.is_lit()
  claim if result is some(game) { game.solution == solution and game.sign.is_fresh() }

  if not solution.is_lit() { return none }
  Game { solution, sign: Sign(solution.history) }
}

// Saved walls may need too many repairs, since a new word list can lower the allowance.
pub fn Game.resumed(self, walls: [Text]) -> Game {
  claim result.solution == @solution

  // Any game in this house reopens from its walls just as it was, with the same repairs.
  claim every saved: Game {
    if saved.solution == @solution and saved.sign.reads(walls) { result == saved }
  }

  // Any other sign keeps its first word, and as many of its repairs as the house allows.
  claim every saved: Sign {
    if saved.history == @solution.history and saved.reads(walls) {
      lacks_only_latest_repairs(saved, result.sign)
        and result.sign.repair_count() == min(saved.repair_count(), @solution.repair_count())
    }
  }

  var sign = Sign.showing(@solution.history, walls)
  sign.keep_oldest_repairs(@allowance())
  Game { ..self, sign }
}

pub fn Game.allowance(self) -> Int { @solution.repair_count() }

// No balance is stored, so a repair is refunded simply by no longer being on a wall.
pub fn Game.repairs_left(self) -> Int {
  claim result >= 0
  claim result + @sign.repair_count() == @solution.repair_count()

  @allowance() - @sign.repair_count()
}

// Changes the sign as `Sign.put` does, and returns the later repairs that this refunded.
pub fn Game.put(edit self, spot: Spot, letter: Letter?) -> List<Repair> {
  require spot.peg < @sign.walls[spot.room].pegs.size
  claim @solution == old @solution
  claim if fails { identical(self, old self) }
  claim if succeeds { is_change(old @sign, @sign, spot, letter) }

  // The peg shows what was asked for. Erase leaves it bare, or as its decade found it.
  spec peg = (old @sign).peg(spot)
  claim if succeeds {
    @sign.peg(spot).letter() == if spot.room > 0 and letter is none { peg.found } else { letter }
  }

  // The refunds are the repairs that were dropped elsewhere, each once.
  claim if succeeds {
    is_oldest_first(result) and every repair: Repair {
      is_dropped = (old @sign).has_repair(repair) and not @sign.has_repair(repair)
      result.has(repair) == (is_dropped and repair.spot != spot)
    }
  }

  // What a refund's notice says is true: that letter no longer reaches that later decade.
  claim if succeeds {
    every repair in result {
      repair.spot.room > spot.room and @sign.peg(repair.spot).found != repair.was
    }
  }

  // There are just two reasons to refuse a move, and the one that's given is true.
  spec is_bare = spot.room > 0 and letter is not none and peg.found is none
  spec is_too_dear = (old @sign).changed(spot, letter).repair_count() > old @allowance()
  claim fails == (is_bare or is_too_dear)
  claim (fails Refusal.bare_peg) == is_bare

  // Nobody is ever stuck, even with no repairs left.
  claim if is_free(old @sign, spot, letter) { succeeds }

  // A repair that's left can be spent on any letter.
  claim if old @repairs_left() > 0 and peg.found is not none { succeeds }

  if spot.room > 0 and letter is not none and @sign.peg(spot).found is none {
    fail Refusal.bare_peg
  }

  // The change is tried first, since a repair that it refunds can pay for it.
  changed = @sign.changed(spot, letter)
  if changed.repair_count() > @allowance() { fail Refusal.no_repairs_left }

  kept = changed.repairs()
  refunded = @sign.repairs().filter(repair => repair.spot != spot and not kept.has(repair))
  prove every repair in refunded {
    repair.spot.room > spot.room and changed.peg(repair.spot).found != repair.was
  } by {
    dropped_repair_lost_its_letter(@sign, changed, spot, letter, repair)
  }

  @sign = changed
  refunded
}

// The letter could be put at this spot now, and would make a new word in its room.
spec fn Game.is_helpful(self, spot: Spot, letter: Letter) -> Bool {
  peg = @sign.peg(spot)
  after = @sign.changed(spot, letter)
  peg.letter() != letter
    and (spot.room == 0 or peg.found is not none)
    and after.repair_count() <= @allowance()
    and after.walls[spot.room].shows_listed_word()
}

pub fn Game.helpful_letters(self, spot: Spot) -> List<Letter> {
  require spot.peg < @sign.walls[spot.room].pegs.size
  claim every letter: Letter { result.has(letter) == @is_helpful(spot, letter) }

  var helpful = List<Letter>()
  for index, letter in "ABCDEFGHIJKLMNOPQRSTUVWXYZ".bytes {
    invariant every tried: Letter {
      helpful.has(tried) == (tried < 'A' + index and @is_helpful(spot, tried))
    }

    if @sign.peg(spot).letter() == some(letter) { continue }
    changed = @sign.changed(spot, letter)
    if changed.repair_count() > @allowance() { continue }
    if changed.walls[spot.room].is_lit() { helpful.push(letter) }
  }

  helpful
}

pub fn Game.start_over(edit self) {
  claim @solution == old @solution and @sign.is_fresh()

  @sign = Sign(@solution.history)
}
