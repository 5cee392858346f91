// What the page tells the player.
import ./decade { Decade, decade_of }
import ./game { Game, Refusal }
import ./hint { Hint }
import ./sign { Repair, Spot }
import ./street { Aim }

// `has_star` says whether this house's star has been earned, in this game or an earlier one.
pub fn for_game(game: Game, selected: Spot, par: Int, has_star: Bool) -> Text {
  walls = game.sign.walls
  room = walls.find_where(wall => not wall.is_lit())
    else return praise(game.sign.repair_count(), par, has_star)
  if not walls[0].is_full() {
    return "Spell a {walls[0].pegs.size}-letter word in the 1950s. Can you keep a real word on the wall for five decades?"
  }

  remedy = if room == 0 {
    "Try another first word."
  } else if game.repairs_left() == 0 {
    "Change a repair, take one back, or try another first word."
  } else if selected.room == room {
    "Choose a new letter for the selected one, or pick another."
  } else {
    "Pick a letter in the {decade_of(room).label} to repair, or try another first word."
  }

  "{walls[room].text()} isn't in the word list. {remedy}"
}

fn praise(used: Int, par: Int, has_star: Bool) -> Text {
  verdict = if used > par and has_star {
    "You already have this house's star."
  } else if used > par {
    "For a star, find a way with {count_repairs(par)}."
  } else if used == par {
    "That matches the game's best."
  } else {
    "That beats the game's best with everyday words!"
  }

  "You lit the house with {count_repairs(used)}. {verdict}"
}

pub fn count_repairs(count: Int) -> Text {
  if count == 0 { "no repairs" } else { count.with_noun("repair", "repairs") }
}

pub fn count_hints(count: Size) -> Text {
  if count == 0 { "no hints" } else { count.with_noun("hint", "hints") }
}

pub table explain_refusal(refusal: Refusal) -> Str {
  :bare_peg        => "There's no letter here to repair yet. Spell a word in the 1950s first."
  :no_repairs_left => "You have no repairs left. To take one back, select it and press Erase."
}

pub const nothing_to_erase =
  "This letter has no repair to take back. To respell the word, select the 1950s."

pub const hint_costs_gold = "Taking one costs this house's gold star."

pub fn explain_refunds(refunded: [Repair]) -> Text {
  decades = Decade.all.filter(decade => refunded.any(it => decade_of(it.spot.room) == decade))
  labels = decades.map(decade => Text(decade.label))
  last = labels.last() else panic("there's a refund to explain")
  if refunded is [repair] {
    return "Repair refunded: that “{Char(repair.was)}” no longer reaches the {last}."
  }

  others = if labels.size > 1 { "{labels[..labels.size - 1].join(", ")} and " } else { "" }
  "{refunded.size} repairs refunded from the {others}{last}."
}

// Steps are counted from 1.
pub fn explain_hint(hint: Hint, step: Size, aim: Aim, game: Game) -> Text {
  match hint {
    :give_up(word) => "{game.sign.walls[0].text()} {shortfall(aim)}. {clue(word, step)}"
    :start_with(word) => clue(word, step)
    :take_back(spot) =>
      "Press Erase to take back the selected repair in the {decade_of(spot.room).label}."
    :repair(spot, _) if step == 1 =>
      "Try repairing the selected letter in the {decade_of(spot.room).label}."
    :repair(spot, word) => "Aim for {word} in the {decade_of(spot.room).label}: change the selected letter to {Char(word[spot.peg])}."
  }
}

table shortfall(aim: Aim) -> Str {
  :light => "needs more repairs than this house allows"
  :star  => "can't earn the star"
}

fn clue(word: Str, step: Size) -> Text {
  if step == word.size { return "Try starting with {word}." }
  "Try a first word that begins with {word[..step]}."
}

// An early step reads the same whatever a later one holds, so it can't give that away.
pub proof fn steps_give_nothing_away(a: Str, b: Str, step: Size, spot: Spot, aim: Aim, game: Game) {
  claim explain_hint(:repair(spot, a), 1, aim, game) == explain_hint(:repair(spot, b), 1, aim, game)
  claim if step < a.size and step < b.size and a[..step] == b[..step] {
    explain_hint(:start_with(a), step, aim, game) == explain_hint(:start_with(b), step, aim, game)
      and explain_hint(:give_up(a), step, aim, game) == explain_hint(:give_up(b), step, aim, game)
  }
}
