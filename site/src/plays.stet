// What it means to play a list of moves. Only claims use this.
import ./position { Position }
import ./routes { Routes }

// Where these reversals lead, or none if one of them has no arrow or comes after the win.
pub spec fn played(routes: Routes, start: Position, links: [Size]) -> Position? {
  link = links.last() else return start
  if played(routes, start, links[..links.size - 1]) is some(before)
      and can_reverse(routes, before, link)
      and before.after(routes, link) returns _ {
    before.after(routes, link)
  } else {
    none
  }
}

pub spec fn can_reverse(routes: Routes, position: Position, link: Int) -> Bool {
  0 <= link < position.chart.arrows.size and not position.is_won(routes.home)
}

pub spec fn wins(routes: Routes, start: Position, links: [Size]) -> Bool {
  played(routes, start, links) is some(end) and end.is_won(routes.home)
}

pub spec fn is_shortest_win(routes: Routes, start: Position, links: [Size]) -> Bool {
  wins(routes, start, links) and every other: List<Size> {
    if wins(routes, start, other) { other.size >= links.size }
  }
}

pub spec fn is_dead_end(routes: Routes, start: Position) -> Bool {
  every links: List<Size> { not wins(routes, start, links) }
}
