// Grades, and the record of the player's best results.
import json { Json }

import ./attempt { Attempt }
import ./term { day_of_term, term }

pub table Grade | mark: Str | remark: Str {
  top           | "A+"      | "Flawless. I have questions about your home life."
  good          | "A"       | "Very good. One reversal too many."
  fair          | "B"       | "A solid effort, if a little chewed."
  pass          | "C"       | "It arrived. See me after class."
}

pub fn grade_for(reversals: Size, par: Size) -> Grade {
  claim (result == :top) == (reversals <= par)

  match max(reversals - par, 0) {
    0 => :top
    1 => :good
    2..=4 => :fair
    else => :pass
  }
}

// The fewest reversals that have won each level, by its title.
pub type Marks { pub readonly best: Map<Text, Size> = Map() }
pub Marks is Json

pub fn Marks.new() -> Marks {
  claim result.best.is_empty()

  Marks {}
}

// Only a win counts, and only on one of the term's levels.
pub fn counts(attempt: Attempt) -> Bool {
  claim result
    == (attempt.is_won()
      and attempt.level.origin is :term
      and any level in term { level.title == attempt.level.title })

  attempt.is_won() and day_of_term(attempt.level) is not none
}

pub fn Marks.record(edit self, attempt: Attempt) {
  spec title = attempt.level.title

  // A win is kept unless there's a better one, and anything else changes nothing.
  claim if counts(attempt) {
    @best.get(title) == min((old @best).get(title) else attempt.reversals, attempt.reversals)
  } else {
    identical(self, old self)
  }

  // A homemade puzzle changes no level's result, whatever it's called.
  claim if attempt.level.origin is :homemade(_) { identical(self, old self) }

  // No other level's result is added, changed or lost.
  claim every other: Text { other == title or @best.get(other) == (old @best).get(other) }

  // No result gets worse, and a new one is never a number of reversals that can't win the level.
  claim every other, count in old @best { @best.get(other) is some(now) and now <= count }
  claim if @best.get(title) != (old @best).get(title) {
    @best.get(title) == attempt.reversals and attempt.is_true_win()
  }

  if not counts(attempt) { return }
  best = @best.get(attempt.level.title) else attempt.reversals
  @best[attempt.level.title] = min(best, attempt.reversals)
}
