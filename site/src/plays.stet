// What it means to play a list of moves, each of which is the index of the arrow that it reverses.
// Only claims use this.
import ./position { Position }
import ./routes { Routes }

// Where these reversals lead, or none if one of them has no arrow or comes after the win.
pub spec fn played(routes: Routes, start: Position, moves: [Size]) -> Position? {
  index = moves.last() else return start
  if played(routes, start, moves[..moves.size - 1]) is some(before)
      and can_reverse(routes, before, index)
      and before.after(routes, index) returns _ {
    before.after(routes, index)
  } else {
    none
  }
}

pub spec fn can_reverse(routes: Routes, position: Position, index: Int) -> Bool {
  0 <= index < position.chart.arrows.size and not position.is_won(routes.house)
}

pub spec fn wins(routes: Routes, start: Position, moves: [Size]) -> Bool {
  played(routes, start, moves) is some(end) and end.is_won(routes.house)
}

pub spec fn is_shortest_win(routes: Routes, start: Position, moves: [Size]) -> Bool {
  wins(routes, start, moves) and every other: List<Size> {
    if wins(routes, start, other) { other.size >= moves.size }
  }
}

pub spec fn is_dead_end(routes: Routes, start: Position) -> Bool {
  every moves: List<Size> { not wins(routes, start, moves) }
}
