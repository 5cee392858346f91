// Follows each piece of wood through the house, so that it can be traced from room to room.
import ./accident { Accident }
import ./sign { History }

// No two pieces share a color, since a house has at most five first letters and two added ones.
pub table Paint | color: Literal {
  red           | "#dd4b3e"
  blue          | "#3585d6"
  green         | "#4aa345"
  orange        | "#ec8a14"
  violet        | "#9668e0"
  teal          | "#14a3a3"
  pink          | "#e2609f"
}

// The paint on each peg of each wall.
pub fn paints(history: History) -> List<List<Paint>> {
  var walls: List<List<Paint>> = [Paint.all[..history.size]]
  var pieces = history.size
  for room, accident in history.accidents {
    if accident is :add_s(_) { pieces += 1 }

    // The one peg that nothing moves to holds the newest piece.
    var next = List.filled(accident.size_after(walls[room].size), Paint.all[pieces - 1])
    for peg, paint in walls[room] {
      if accident.destination(peg) is some(moved) { next[moved] = paint }
    }

    walls.push(next)
  }

  walls
}

const peg_spacing = 68

// How far a peg is to the right of its wall's middle.
pub fn peg_x(peg: Int, size: Int) -> Int { (2 * peg + 1 - size) * peg_spacing / 2 }

// A piece's way from one wall down to the next. It has no `to_x` if it falls off.
pub data Thread { key paint: Paint, from_x: Int, to_x: Int? }

pub fn threads(accident: Accident, above: [Paint]) -> List<Thread> {
  size_below = accident.size_after(above.size)
  List.filled_by(above.size, peg => Thread {
    paint: above[peg],
    from_x: peg_x(peg, above.size),
    to_x: accident.destination(peg).map(moved => peg_x(moved, size_below)),
  })
}
