// The player's best results, which the browser keeps.
import storage

import ./attempt { Attempt }
import ./grades { Marks, counts }
import ./term { term }

live saved = storage.slot("marks", Marks(), shows_notice: false)
pub live has_failed = @saved.has_failed

// This goes up for each new or better result that can't be saved.
pub var failures = 0

pub live best = @saved.value.best

// The page opens at the first level that isn't handed in.
pub live usual_level = term[term.find_where(level => not @best.has(level.title)) else 0]

pub fn record_if_won(attempt: Attempt) {
  if not counts(attempt) { return }
  before = copy @best
  @saved.change(marks => marks.record(attempt))
  if @best != before and @has_failed { @failures += 1 }
}
