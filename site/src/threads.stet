// Follows each piece of wood through the house, so that it keeps its color from room to room.
import ./sign { History }

// The first word's letters take the first five, and every added S is the last.
pub table Paint | color: Literal {
  red           | "#dd4b3e"
  blue          | "#2f80cf"
  green         | "#2f9e5f"
  orange        | "#ec8a14"
  pink          | "#dc5a9c"
  violet        | "#8a5cd6"
}

// The paint on each peg of each wall.
pub fn paints(history: History) -> List<List<Paint>> {
  var walls: List<List<Paint>> = [Paint.all[..history.size]]
  for room, accident in history.accidents {
    var next = List.filled(accident.size_after(walls[room].size), Paint.violet)
    for peg, paint in walls[room] {
      if accident.destination(peg) is some(moved) { next[moved] = paint }
    }

    walls.push(next)
  }

  walls
}
