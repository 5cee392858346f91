// The selected peg, and where it goes as the player spells and erases.
import ../cursor { Direction, moved }
import ../play
import ../sign { Spot }
import ./notice

pub const first_peg = Spot { room: 0, peg: 0 }

pub var spot = first_peg

// The last thing done was to put a letter on the first wall's last peg.
var has_just_wrapped = false

tested claim @spot.peg < play.game.sign.walls[@spot.room].pegs.size

pub fn select(chosen: Spot) {
  @spot = chosen
  @has_just_wrapped = false
  notice.clear()
}

pub fn move(direction: Direction) { select(neighbor(direction)) }

// It goes round the first wall, so that one word can be typed over another. In a later room it
// stays put, so that several letters can be tried on one peg.
pub fn move_on_after_letter() {
  if @spot == last_peg() {
    select(first_peg)
    @has_just_wrapped = true
  } else if @spot.room == 0 {
    move(:right)
  }
}

// This is none if the selected peg is in a later room, and has no repair to take back.
pub fn spot_to_erase() -> Spot? {
  if @has_just_wrapped { return last_peg() }
  peg = play.game.sign.peg(@spot)
  if @spot.room > 0 and peg.repair is none { return none }
  if peg.found is none { neighbor(:left) } else { @spot }
}

fn neighbor(direction: Direction) -> Spot {
  moved(@spot, direction, play.game.sign.history.sizes())
}

fn last_peg() -> Spot { Spot { room: 0, peg: play.game.sign.history.size - 1 } }
