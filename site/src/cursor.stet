// How the selected peg moves.
import ./sign { Room, Spot, room_count }

pub type Direction = left | right | up | down

// `sizes` has the number of pegs on each wall. The cursor stops at the edges of the house.
pub fn moved(cursor: Spot, direction: Direction, sizes: [Size]) -> Spot {
  // It never leaves the pegs.
  claim if sizes.size == room_count and cursor.peg < sizes[cursor.room] {
    result.peg < sizes[result.room]
  }

  match direction {
    :left => Spot { ..cursor, peg: max(cursor.peg - 1, 0) }
    :right => Spot { ..cursor, peg: min(cursor.peg + 1, sizes[cursor.room] - 1) }
    :up => in_room(cursor, cursor.room - 1, sizes)
    :down => in_room(cursor, cursor.room + 1, sizes)
  }
}

fn in_room(cursor: Spot, index: Int, sizes: [Size]) -> Spot {
  room = Room.of(index) else return cursor
  Spot { room, peg: min(cursor.peg, sizes[room] - 1) }
}
