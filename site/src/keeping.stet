// A homemade puzzle that's kept, with its best result.
import bytes
import codec
import json { Json }

import ./attempt { Attempt }
import ./checking { Solved }
import ./layout { Layout, Puzzle }
import ./titles { NewTitle }

// The par is only for the report card. The puzzle is checked again before it's played.
pub data Kept { puzzle: Puzzle, par: Size, best: Size? = none }
pub Kept is Json

// A puzzle is stored under its layout, so its title has no say in which one it is.
pub fn key_for(layout: Layout) -> Text {
  codec.base64_with(bytes.encode(layout), codec.base64_url_safe)
}

pub proof fn different_puzzles_have_different_keys(one: Layout, other: Layout) {
  claim if key_for(one) == key_for(other) {
    bytes.try_decode<Layout>(bytes.encode(one)) == one and one == other
  }
}

// `earlier` is what's stored under this puzzle's key, if anything is.
pub fn kept_as(title: NewTitle, solved: Solved, earlier: Kept?) -> Kept {
  claim result.puzzle == Puzzle { title, layout: solved.layout } and result.par == solved.par

  // Keeping a puzzle again keeps its result, and no puzzle gets another's.
  claim if earlier is some(kept) and kept.puzzle.layout == solved.layout {
    result.best == kept.best
  } else {
    result.best is none
  }

  var kept = Kept { puzzle: Puzzle { title, layout: solved.layout }, par: solved.par }
  if earlier is some(found) and found.puzzle.layout == solved.layout { kept.best = found.best }
  kept
}

pub fn Kept.record(edit self, attempt: Attempt) {
  claim @puzzle == old @puzzle and @par == old @par

  // A win of this very puzzle is kept unless there's a better one. Nothing else changes the result.
  claim if attempt.is_won()
      and attempt.level.origin is :homemade(solved)
      and solved.layout == @puzzle.layout {
    @best == min((old @best) else attempt.reversals, attempt.reversals)
  } else {
    @best == old @best
  }

  // A new result is never a number of reversals that can't win the puzzle.
  claim if @best != old @best { @best == attempt.reversals and attempt.is_true_win() }

  if not attempt.is_won() or attempt.level.homemade_layout() != @puzzle.layout { return }
  @best = min(@best else attempt.reversals, attempt.reversals)
}
