// Finds a homemade puzzle's par. Nothing else can make a Solved, so no par is taken on trust.
import ./layout { Layout }
import ./plays { is_dead_end, is_shortest_win }
import ./position { Position }
import ./routes { Routes }
import ./solver { Search, long_slices, positions_per_slice }

// `moves` is a shortest win, and only exists for the proof.
pub type Solved {
  pub readonly layout: Layout,
  pub readonly start: Position,
  pub readonly par: Size,
  moves: ProofOnly<List<Size>>,
}
  claim @layout.obeys_rules() and @layout.is_all_placed() and @layout.starts_at(@start)
  claim Routes(@layout.home.house()) returns _
    and is_shortest_win(Routes(@layout.home.house()), @start, @moves)
    and @par == @moves.size

// A layout isn't ready while it breaks a rule, or has a thing waiting.
pub type Finding = solved(Solved) | unwinnable | too_big | not_ready

// Searches as far as a hint does, and rests between slices so that the page doesn't freeze.
pub fn examine(layout: Layout) -> Finding {
  claim (result is :not_ready) == not (layout.obeys_rules() and layout.is_all_placed())
  claim if result is :solved(solved) { solved.layout == layout }
  claim if result is :unwinnable {
    layout.start() is some(start) and is_dead_end(Routes(layout.home.house()), start)
  }

  start = layout.start() else return :not_ready
  var search = Search(Routes(layout.home.house()), start)
  for _ in 0..long_slices {
    await sleep(1ms)
    match search.explore(positions_per_slice) {
      :wins_by(moves) => {
        return :solved(Solved { layout, start, par: moves.size, moves: proof_only(moves) })
      }
      :dead_end => return :unwinnable
      :unknown => {}
    }
  }

  :too_big
}
