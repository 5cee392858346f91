// The state of the page, and everything that the player can do to it.
import ./accident { Letter }
import ./cursor { Direction, moved }
import ./sign { Spot }
import ./street { house_at }

const first_peg = Spot { room: 0, peg: 0 }

pub var game = house_at(1).puzzle().fresh_game
pub var selected = first_peg

pub fn select(spot: Spot) { @selected = spot }

pub fn move(direction: Direction) {
  @selected = moved(@selected, direction, @game.sign.history.sizes())
}

// In a later room the selection stays put, so that several letters can be tried on one peg.
pub fn write(letter: Letter) {
  put(letter)
  if @selected.room == 0 { move(:right) }
}

pub fn erase() {
  if @selected.room == 0 and @game.sign.peg(@selected).found is none { move(:left) }
  put(none)
}

fn put(letter: Letter?) {
  _ = @game.put(@selected, letter) catch _ { return }
}
