// What's remembered from one visit to the next.
import json { Json }
import ./sign { Sign }
import ./street { Aim, HouseNumber, first_houses }

part proofs/progress

pub data Win { words: List<Text>, repairs: Int, has_star: Bool }
pub Win is Json

// The repairs aren't saved, since the text of the five walls determines them. A house that's been
// taken off the lane is only marked, so that it keeps its win, its star and its count of hints.
pub data Visit {
  walls: List<Text> = [],
  best: Win? = none,
  hints: Size = 0,
  is_removed: Bool = false,
}

pub Visit is Json

pub fn Visit.has_star(self) -> Bool { @best is some(win) and win.has_star }

pub table Star | label: Str {
  gold         | "Gold star"
  silver       | "Silver star"
}

// The color isn't saved, since the count of hints stops when the star is earned.
pub fn Visit.star(self) -> Star? {
  claim (result is none) == not @has_star()
  claim (result is some(:gold)) == (@has_star() and @hints == 0)

  if not @has_star() { return none }
  if @hints == 0 { :gold } else { :silver }
}

pub fn Visit.can_still_earn_gold(self) -> Bool { not @has_star() and @hints == 0 }

pub fn Visit.aim(self) -> Aim {
  claim (result == :star) == (@best is not none and not @has_star())

  if @best is some(win) and not win.has_star { :star } else { :light }
}

// Whether the sign is a better win than this visit has, or earns a star that it hasn't.
pub fn Visit.lacks_win(self, sign: Sign, par: Int) -> Bool {
  if not sign.is_lit() { return false }
  best = @best else return true
  sign.repair_count() < best.repairs or (earns_star(sign, par) and not best.has_star)
}

pub data Progress { last_house: HouseNumber = 1, visits: Map<Int, Visit> = Map() }
pub Progress is Json

pub fn Progress.visit(self, number: HouseNumber) -> Visit { @visits.get(number) else Visit {} }

pub fn is_removable(number: Int) -> Bool { number > first_houses.size }

// The claims have their own twelve, so that they'd catch a slip in `first_houses`.
spec fn first_twelve() -> [Int] { [1, 2, 3, 4, 5, 6, 7, 8, 9, 10, 11, 12] }

// The first houses, and then any others that have been played and not removed since.
pub fn Progress.lane(self) -> List<HouseNumber> {
  claim every house: HouseNumber {
    is_played = @visits.has(house) and not @visit(house).is_removed
    result.has(house) == (first_twelve().has(house) or is_played)
  }

  claim result == first_twelve() + far_houses(@visits.entry_list())

  first = List.filled_by(first_houses.size, index => index + 1)
  others = @visits.filter_map((number, visit) => {
    if is_removable(number) and not visit.is_removed { HouseNumber.of(number) } else { none }
  })

  first.filter_map(number => HouseNumber.of(number)) + others
}

// No other house changes, and the last house stays the last.
spec fn changes_only(before: Progress, after: Progress, number: HouseNumber) -> Bool {
  after.last_house == before.last_house and every other: Int {
    other == number or after.visits.get(other) == before.visits.get(other)
  }
}

pub fn Progress.remove(edit self, number: HouseNumber) {
  require is_removable(number)
  claim keeps_counts_and_stars(old self, self)

  // It leaves the lane, and the others keep their order.
  claim @lane() == (old self).lane().filter(house => house != number)

  // It loses only its walls, and no other house changes.
  spec before = (old self).visit(number)
  claim @visit(number).walls.is_empty()
  claim @visit(number).best == before.best and @visit(number).hints == before.hints
  claim changes_only(old self, self, number)

  if edit @visits.get(number) is some(visit) {
    visit.walls = []
    visit.is_removed = true
  }

  // The mark takes it out of the rest of the lane, and it isn't one of the first twelve.
  proof marking_keeps_order((old @visits).entry_list(), @visits.entry_list(), number)
  proof filter_all(first_twelve(), house => house != number)
  proof filter_join(
    first_twelve(),
    far_houses((old @visits).entry_list()),
    house => house != number,
  )
  prove @lane() == first_twelve() + far_houses(@visits.entry_list())
  prove (old self).lane() == first_twelve() + far_houses((old @visits).entry_list())
}

// The house goes at the end of the lane, unless it was on it. No other comes, goes or moves.
spec fn joins_lane(before: Progress, after: Progress, number: HouseNumber) -> Bool {
  lane = before.lane()
  after.lane() == if lane.has(number) { lane } else { lane + [number] }
}

pub fn Progress.join_lane(edit self, number: HouseNumber) {
  claim joins_lane(old self, self, number)
  claim @visits.get(number) == Visit { ..(old self).visit(number), is_removed: false }
  claim changes_only(old self, self, number)

  visit = Visit { ..@visit(number), is_removed: false }
  if @visit(number).is_removed {
    proof dropping_keeps_order(@visits.entry_list(), number)
    @visits.retain((other, _) => other != number)
  }

  // A key that's still there keeps its place, and a new one goes last.
  spec kept = @visits
  prove far_houses(kept.entry_list()) == far_houses((old @visits).entry_list())
  @visits[number] = visit
  prove if kept.has(number) {
    far_houses(@visits.entry_list()) == far_houses(kept.entry_list())
  } by {
    if kept.has(number) { editing_keeps_order(kept.entry_list(), @visits.entry_list()) }
  }

  spec is_far = number > first_twelve().size
  prove if not kept.has(number) {
    far_houses(@visits.entry_list())
      == far_houses(kept.entry_list()) + if is_far { [number] } else { [] }
  } by {
    if not kept.has(number) { adding_keeps_order(kept.entry_list(), @visits.entry_list()) }
  }
}

// No house's count is lower, and no star is lost or has changed color.
spec fn keeps_counts_and_stars(before: Progress, after: Progress) -> Bool {
  every house: HouseNumber {
    (was, now) = (before.visit(house), after.visit(house))
    now.hints >= was.hints and (was.star() is none or now.star() == was.star())
  }
}

pub fn earns_star(sign: Sign, par: Int) -> Bool { sign.is_lit() and sign.repair_count() <= par }

pub fn Progress.record(edit self, number: HouseNumber, sign: Sign, par: Int) {
  claim keeps_counts_and_stars(old self, self)
  claim joins_lane(old self, self, number)

  // Playing on never loses a star, even if a new word list has changed the house's par.
  spec before = (old self).visit(number)
  spec is_perfect = sign.is_lit() and sign.repair_count() <= par
  claim @visit(number).has_star() == (before.has_star() or is_perfect)

  // The best win is this sign if it's lit with fewer repairs, and otherwise stays.
  spec is_better = sign.is_lit()
    and if before.best is some(won) { sign.repair_count() < won.repairs }
  claim if is_better {
    @visit(number).best is some(best)
      and sign.reads(best.words)
      and best.repairs == sign.repair_count()
  } else if before.best is some(won) {
    @visit(number).best is some(best) and best.words == won.words and best.repairs == won.repairs
  } else {
    @visit(number).best is none
  }

  // It saves this house's walls, leaves its count of hints, and touches no other house.
  claim sign.reads(@visit(number).walls)
  claim @visit(number).hints == before.hints
  claim changes_only(old self, self, number)

  @join_lane(number)
  edit visit = @visits[number]
  visit.walls = sign.texts()
  if not sign.is_lit() { return }

  repairs = sign.repair_count()
  has_star = visit.has_star() or earns_star(sign, par)
  if visit.best is some(best) and best.repairs <= repairs {
    visit.best = Win { ..best, has_star }
  } else {
    visit.best = Win { words: sign.texts(), repairs, has_star }
  }
}

pub fn Progress.count_hint(edit self, number: HouseNumber) {
  claim keeps_counts_and_stars(old self, self)
  claim joins_lane(old self, self, number)

  spec before = (old self).visit(number)
  claim @visit(number).hints == if before.has_star() { before.hints } else { before.hints + 1 }

  // Nothing else changes, in this house or any other.
  claim @visit(number).walls == before.walls and @visit(number).best == before.best
  claim changes_only(old self, self, number)

  @join_lane(number)
  edit visit = @visits[number]
  if not visit.has_star() { visit.hints += 1 }
}
