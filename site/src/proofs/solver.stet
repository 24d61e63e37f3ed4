// What a search keeps true as it goes, and why it then can't have missed a win.
part of solver

// Each visit but the first is one move on from an earlier one.
spec fn is_tree(routes: Routes, visits: [Visit]) -> Bool {
  visits.size > 0
    and visits[0].reversals == 0
    and every visit in visits { visit.position.is_same_game(visits[0].position) }
    and every at in 1..visits.size {
      visits[at].parent < at and follows(routes, visits[visits[at].parent], visits[at])
    }
}

// A winning position is never kept, since the search ends there.
spec fn follows(routes: Routes, parent: Visit, visit: Visit) -> Bool {
  visit.reversals == parent.reversals + 1
    and not visit.position.is_won(routes.house)
    and can_reverse(routes, parent.position, visit.index)
    and parent.position.after(routes, visit.index) returns _
    and identical(parent.position.after(routes, visit.index), visit.position)
}

// Nearer positions come first, and none is more than a move beyond the one that's being explored.
spec fn is_in_order(visits: [Visit], explored: Int) -> Bool {
  0 <= explored < visits.size and every later in 0..visits.size {
    visits[later].reversals <= visits[explored].reversals + 1
      and every earlier in 0..later { visits[earlier].reversals <= visits[later].reversals }
  }
}

spec fn remembers(seen: Set<Int>, visits: [Visit]) -> Bool {
  every number: Int {
    if seen.has(number) {
      any visit in visits { exact_fingerprint(visit.position) == number }
    }
  }
}

spec fn has_visited(visits: [Visit], position: Position, reversals: Int) -> Bool {
  any visit in visits {
    visit.position.is_same_as(position) and visit.reversals <= reversals
  }
}

// This many of the moves from one visit are known to lead to others.
spec fn is_explored(routes: Routes, visits: [Visit], at: Int, move_count: Int) -> Bool {
  0 <= at < visits.size
    and move_count <= visits[at].position.chart.arrows.size
    and every index in 0..move_count {
      visits[at].position.after(routes, index) returns _
        and has_visited(visits, visits[at].position.after(routes, index), visits[at].reversals + 1)
    }
}

// A play ends at a visit, unless it's longer than the way to the first one that isn't explored.
proof fn short_plays_are_visited(routes: Routes, visits: [Visit], explored: Size, moves: [Size]) {
  require is_tree(routes, visits) and explored <= visits.size
  require explored == visits.size or (is_in_order(visits, explored))
  require every done in 0..explored {
    is_explored(routes, visits, done, visits[done].position.chart.arrows.size)
  }

  claim if played(routes, visits[0].position, moves) is some(end) {
    has_visited(visits, end, moves.size)
      or (explored < visits.size and visits[explored].reversals < moves.size)
  }

  index = moves.last() else return
  earlier = moves[..moves.size - 1]
  short_plays_are_visited(routes, visits, explored, earlier)
  before = played(routes, visits[0].position, earlier) else return
  end = played(routes, visits[0].position, moves) else return
  prove every at in 0..explored {
    if visits[at].position.is_same_as(before) and visits[at].reversals <= earlier.size {
      has_visited(visits, end, moves.size)
    }
  } by {
    same_positions_move_alike(routes, visits[at].position, before, index)
    prove has_visited(visits, visits[at].position.after(routes, index), visits[at].reversals + 1)
    prove visits[at].position.after(routes, index).is_same_as(end)
  }
}
