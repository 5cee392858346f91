// Memory Lane. Its first houses were chosen by hand, and each of the others is made from its
// number, so that a number means the same puzzle to everyone.
import random
import time
import ./accident { Accident }
import ./game { Game }
import ./sign { History, Sign, room_count }
import ./solver { Routes, solve }
import ./words

// A longer number wouldn't fit on the gable.
pub const last_number = 99_999

pub type HouseNumber = Int where 1 <= it <= last_number

// The allowance is enough for about one in this many of the everyday first words.
pub table Difficulty | label: Str | one_in: Int {
  gentle             | "Gentle"   | 3
  fair               | "Fair"     | 12
  tricky             | "Tricky"   | 40
}

pub data House { name: Text, difficulty: Difficulty, history: History }

fn House.new(name: Str, difficulty: Difficulty, size: Size, accidents: [Accident]) -> House {
  House { name, difficulty, history: History { size, accidents } }
}

pub const first_houses: List<House> = [
  House("Rose Cottage", :gentle, 4, [:fall(1), :swap(0, 2), :add_s(3), :add_s(0)]),
  House("The Nook", :gentle, 3, [:add_s(0), :fall(3), :add_s(3), :swap(1, 2)]),
  House("Inkwell House", :gentle, 4, [:swap(0, 3), :fall(0), :swap(1, 2), :add_s(3)]),
  House("The Old Forge", :gentle, 5, [:swap(1, 2), :fall(0), :add_s(0), :fall(4)]),
  House("Tabby Corner", :fair, 4, [:fall(0), :add_s(3), :swap(0, 1), :swap(2, 3)]),
  House("Starling House", :fair, 4, [:swap(0, 1), :fall(3), :swap(0, 2), :add_s(0)]),
  House("The Gables", :fair, 4, [:add_s(0), :swap(0, 2), :fall(1), :add_s(0)]),
  House("Tumbledown", :fair, 5, [:fall(0), :swap(0, 2), :fall(1), :add_s(0)]),
  House("Kettle End", :tricky, 4, [:swap(0, 3), :add_s(0), :fall(3), :add_s(4)]),
  House("Whisper Lodge", :tricky, 3, [:swap(1, 2), :add_s(3), :add_s(0), :fall(2)]),
  House("Crooked Acre", :tricky, 5, [:swap(3, 4), :swap(0, 1), :fall(3), :add_s(0)]),
  House("The Last House", :tricky, 5, [:fall(1), :swap(0, 2), :add_s(4), :swap(0, 4)]),
]

const trees: List<Text> = ["Alder", "Birch", "Damson", "Hazel", "Holly", "Linden", "Willow"]
const buildings: List<Text> = ["Cottage", "House", "Lodge", "Villa", "View"]

spec fn pegs_after(size: Size, accidents: [Accident]) -> Int {
  size + accidents.count(it => it is :add_s(_)) - accidents.count(it => it is :fall(_))
}

// Every wall has three to five pegs, and no accident is skipped for naming a peg that isn't there.
spec fn is_playable(size: Size, accidents: [Accident]) -> Bool {
  every room in 0..=accidents.size {
    pegs = pegs_after(size, accidents[..room])
    3 <= pegs <= 5 and (room == accidents.size or accidents[room].fits(pegs))
  }
}

pub fn house_at(number: HouseNumber) -> House {
  claim is_playable(result.history.size, result.history.accidents)

  if first_houses.get(number - 1) is some(house) { return house }

  name = "{trees[number % trees.size]} {buildings[number % buildings.size]}"
  var rng = random.new(number)
  loop {
    history = random_history(edit rng)
    if is_worth_playing(history) { return House { name, difficulty: :fair, history } }
  }
}

// Turns any number into that of a house beyond the first ones.
pub fn numbered_house(seed: Int) -> HouseNumber {
  first_houses.size + 1 + seed.floor_mod(last_number - first_houses.size)
}

pub fn house_of_the_day(date: time.Date) -> HouseNumber { numbered_house(date.day_number()) }

fn random_history(edit rng: random.Rng) -> History {
  claim is_playable(result.size, result.accidents)

  first_size = rng.between(words.shortest, words.longest)
  var size = first_size, accidents = List<Accident>()
  for _ in 1..room_count {
    invariant size == pegs_after(first_size, accidents) and is_playable(first_size, accidents)

    accident = random_accident(edit rng, size)
    size = accident.size_after(size)
    accidents.push(accident)
  }

  History { size: first_size, accidents }
}

// It always leaves a wall that some word would fit.
fn random_accident(edit rng: random.Rng, size: Size) -> Accident {
  match rng.below(3) {
    0 if size > words.shortest => :fall(rng.below(size))
    1 if size < words.longest => :add_s(if rng.chance(0.5) { 0 } else { size })
    else => {
      left = rng.below(size - 1)
      :swap(left, rng.between(left + 1, size - 1))
    }
  }
}

// It has each kind of accident, and they never just undo one another.
fn is_worth_playing(history: History) -> Bool {
  texts = Sign.showing(history, ["ABCDE"[..history.size]]).texts()
  history.accidents.any(it => it is :fall(_))
    and history.accidents.any(it => it is :swap(_, _))
    and history.accidents.any(it => it is :add_s(_))
    and Set.of(texts).size == room_count
}

// `par` is the fewest repairs that can light the house with everyday words, as `best` does.
pub data Puzzle { fresh_game: Game, par: Int, best: Sign, routes: Routes }

// What the hints lead to.
pub type Aim = light | star

// The solution whose number of repairs and first word the hints go by.
pub fn Puzzle.example(self, aim: Aim) -> read Sign {
  match aim {
    :light => @fresh_game.solution
    :star => @best
  }
}

pub fn House.puzzle(self) -> Puzzle {
  claim result.fresh_game.solution.solves(@history) and result.fresh_game.sign.is_fresh()
  claim result.routes.history == @history and result.routes.vocabulary == :listed

  // No solution in everyday words beats par, and one meets it, so the star can always be earned.
  claim every sign: Sign {
    if sign.solves_with(@history, :everyday) { result.par <= sign.repair_count() }
  }

  claim result.best.solves_with(@history, :everyday) and result.best.repair_count() == result.par

  // No first word that's earlier in the alphabet earns the star with everyday words.
  claim every sign: Sign {
    if sign.solves_with(@history, :everyday) and sign.repair_count() <= result.par {
      result.best.walls[0].text() <= sign.walls[0].text()
    }
  }

  routes = solve(@history, :listed)
  ranked = routes.everyday()

  // The very cheapest solution is often a needle in a haystack, so the allowance comes from one
  // that's further down the ranking. Hints lead to it, so it should have varied words.
  repairs = max(1, ranked[ranked.size / @difficulty.one_in].cost.repairs)
  candidates = ranked.filter(route => route.cost.repairs == repairs)
  chosen = candidates.max_by(route => Set.of(route.words).size) else ranked[0]
  fresh_game = Game.of(Sign.showing(@history, chosen.words)) else panic("a route is all words")

  // The ranking won't do for par, since it lacks any word that has a cheaper route by rare ones.
  best = solve(@history, :everyday).best()
  Puzzle { fresh_game, par: best.repair_count(), best, routes }
}
