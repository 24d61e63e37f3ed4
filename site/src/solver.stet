// Finds the fewest reversals that win, by trying every position in order of its distance.
import ./fingerprint { fingerprint }
import ./position { Position }
import ./routes { Routes }

pub type Outlook = wins_by(links: List<Size>) | dead_end | unknown

// A position, and the earlier visit and the link that led to it. The first has no real parent.
data Visit { position: Position, parent: Size = 0, link: Size = 0 }

// A search is done a little at a time, so that a long one doesn't freeze the page.
pub type Search { visits: List<Visit>, seen: Set<Int>, explored: Size = 0 }

pub fn Search.new(start: Position) -> Search {
  Search { visits: [Visit { position: start }], seen: Set.of([fingerprint(start)]) }
}

// Explores up to this many more positions. If the outlook is still unknown, it can be called again.
pub fn Search.explore(edit self, routes: Routes, budget: Int) -> Outlook {
  if @visits[0].position.is_won(routes.home) { return :wins_by([]) }
  for _ in 0..budget {
    parent = @explored
    for link in 0..@visits[parent].position.chart.arrows.size {
      position = @visits[parent].position.after(routes, link)
      if position.is_won(routes.home) { return :wins_by(@links_to(parent) + [link]) }
      if @seen.add(fingerprint(position)) { @visits.push(Visit { position, parent, link }) }
    }

    if parent + 1 == @visits.size { return :dead_end }
    @explored += 1
  }

  :unknown
}

fn Search.links_to(self, visit: Size) -> List<Size> {
  if visit == 0 { [] } else { @links_to(@visits[visit].parent) + [@visits[visit].link] }
}

pub fn solve(routes: Routes, start: Position, budget: Int) -> Outlook {
  var search = Search(start)
  search.explore(routes, budget)
}
