// What's remembered from one visit to the next.
import json { Json }
import ./sign { Sign }
import ./street { HouseNumber, first_houses }

pub data Win { words: List<Text>, repairs: Int, has_star: Bool }
pub Win is Json

// The repairs aren't saved, since the text of the five walls determines them.
pub data Visit { walls: List<Text> = [], best: Win? = none }
pub Visit is Json

pub data Progress { last_house: HouseNumber = 1, visits: Map<Int, Visit> = Map() }
pub Progress is Json

pub fn Progress.visit(self, number: HouseNumber) -> Visit { @visits.get(number) else Visit {} }

// The first houses, and then any others that have been played.
pub fn Progress.known_houses(self) -> List<HouseNumber> {
  first = List.filled_by(first_houses.size, index => index + 1)
  others = @visits.keys().filter(number => number > first_houses.size)
  (first + others).filter_map(number => HouseNumber.of(number))
}

pub fn earns_star(sign: Sign, par: Int) -> Bool { sign.is_lit() and sign.repair_count() <= par }

pub fn Progress.record(edit self, number: HouseNumber, sign: Sign, par: Int) {
  // Playing on never loses a win or makes it worse, in this house or any other.
  claim every house, before in old @visits {
    if before.best is some(won) {
      @visits.get(house) is some(after) and after.best is some(best) and best.repairs <= won.repairs
    }
  }

  edit visit = @visits.get_or_insert(number, Visit {})
  visit.walls = sign.texts()
  repairs = sign.repair_count()
  if visit.best is some(best) and best.repairs <= repairs { return }
  if sign.is_lit() {
    visit.best = Win { words: sign.texts(), repairs, has_star: earns_star(sign, par) }
  }
}
