// Finds the fewest reversals that win, by trying every position in order of its distance.
import ./fingerprint { exact_fingerprint, fingerprint, fingerprints_never_clash }
import ./plays { can_reverse, is_dead_end, is_shortest_win, played, wins }
import ./position { Position, same_positions_move_alike }
import ./routes { Routes }

part proofs/solver

// A hint, or the check of a homemade puzzle, looks at this many slices of positions.
pub const positions_per_slice = 200
pub const long_slices = 250

pub type Outlook = wins_by(moves: List<Size>) | dead_end | unknown

pub spec fn Outlook.is_true_of(self, routes: Routes, start: Position) -> Bool {
  match self {
    :wins_by(moves) => is_shortest_win(routes, start, moves)
    :dead_end => is_dead_end(routes, start)
    :unknown => true
  }
}

// A position, and the earlier visit and the arrow that led to it. The first has no real parent.
data Visit { position: Position, parent: Size = 0, index: Size = 0, reversals: Size = 0 }

// A search is done a little at a time, so that a long one doesn't freeze the page.
pub type Search {
  pub readonly routes: Routes,
  visits: List<Visit>,
  seen: Set<Int>,
  pub readonly explored: Size = 0,
}
  claim @explored < @visits.size
  claim is_tree(@routes, @visits)
  claim is_in_order(@visits, @explored)
  claim remembers(@seen, @visits)
  claim every done in 0..@explored {
    is_explored(@routes, @visits, done, @visits[done].position.chart.arrows.size)
  }

pub fn Search.new(routes: Routes, start: Position) -> Search {
  claim identical(result.routes, routes)
    and identical(result.start(), start)
    and result.explored == 0

  var seen = Set<Int>()
  seen.add(fingerprint(start))
  Search { routes, visits: [Visit { position: start }], seen }
}

pub spec fn Search.start(self) -> Position { @visits[0].position }

// Explores up to this many more positions. If the outlook is still unknown, it can be called again.
pub fn Search.explore(edit self, budget: Size) -> Outlook {
  claim result.is_true_of(@routes, @start())
  claim identical(@routes, old @routes) and identical(@start(), old @start())

  // It only gives up when it has spent all that it was given.
  claim if result == :unknown { @explored == old @explored + budget }

  if @visits[0].position.is_won(@routes.house) { return :wins_by([]) }
  for spent in 0..budget {
    invariant @explored == old @explored + spent
    invariant identical(@routes, old @routes) and identical(@start(), old @start())

    if @explore_next() is some(index) {
      moves = @moves_to(@explored) + [index]
      prove every other: List<Size> {
        if wins(@routes, @start(), other) { other.size >= moves.size }
      } by {
        short_plays_are_visited(@routes, @visits, @explored, other)
      }

      return :wins_by(moves)
    }

    if @explored + 1 == @visits.size {
      prove every moves: List<Size> { not wins(@routes, @start(), moves) } by {
        short_plays_are_visited(@routes, @visits, @explored + 1, moves)
      }

      return :dead_end
    }

    @explored += 1
  }

  :unknown
}

// Tries each move from the first position that isn't explored, and returns one that wins.
fn Search.explore_next(edit self) -> Size? {
  proved require not @start().is_won(@routes.house)
  claim identical(@routes, old @routes)
    and identical(@start(), old @start())
    and @explored == old @explored
  claim if result is some(index) {
    can_reverse(@routes, @visits[@explored].position, index)
      and @visits[@explored].position.after(@routes, index) returns _
      and @visits[@explored].position.after(@routes, index).is_won(@routes.house)
  } else {
    is_explored(@routes, @visits, @explored, @visits[@explored].position.chart.arrows.size)
  }

  for index in 0..@visits[@explored].position.chart.arrows.size {
    invariant is_explored(@routes, @visits, @explored, index)

    position = @visits[@explored].position.after(@routes, index)
    if position.is_won(@routes.house) { return index }
    @note(Visit { position, parent: @explored, index, reversals: @visits[@explored].reversals + 1 })
  }

  none
}

// Keeps the visit, unless its position has been reached already.
fn Search.note(edit self, take visit: Visit) {
  proved require visit.parent == @explored and follows(@routes, @visits[@explored], visit)
  claim identical(@routes, old @routes) and @explored == old @explored
  claim @visits.size >= old @visits.size
    and every at, earlier in old @visits { identical(@visits[at], earlier) }
  claim has_visited(@visits, old visit.position, old visit.reversals)

  prove every known in @visits {
    if exact_fingerprint(known.position) == exact_fingerprint(visit.position) {
      known.position.is_same_as(visit.position)
    }
  } by {
    fingerprints_never_clash(known.position, visit.position)
  }

  if @seen.add(fingerprint(visit.position)) { @visits.push(visit) }
}

fn Search.moves_to(self, visit: Size) -> List<Size> {
  require visit < @visits.size
  claim result.size == @visits[visit].reversals
  claim played(@routes, @start(), result) is some(end) and identical(end, @visits[visit].position)

  if visit == 0 { [] } else { @moves_to(@visits[visit].parent) + [@visits[visit].index] }
}

pub fn solve(routes: Routes, start: Position, budget: Size) -> Outlook {
  claim result.is_true_of(routes, start)

  var search = Search(routes, start)
  search.explore(budget)
}
