// How the selected peg moves.
import ./sign { Room, Spot }

pub type Direction = left | right | up | down

// `sizes` has the number of pegs on each wall. The cursor stops at the edges of the house.
pub fn moved(cursor: Spot, direction: Direction, sizes: [Size]) -> Spot {
  match direction {
    :left => Spot { ..cursor, peg: max(cursor.peg - 1, 0) }
    :right => Spot { ..cursor, peg: min(cursor.peg + 1, sizes[cursor.room] - 1) }
    :up => in_room(cursor, cursor.room - 1, sizes)
    :down => in_room(cursor, cursor.room + 1, sizes)
  }
}

fn in_room(cursor: Spot, index: Int, sizes: [Size]) -> Spot {
  room = Room.of(index) else return cursor
  Spot { room, peg: min(cursor.peg, sizes[room] - 1) }
}
