// The player's best results, which the browser keeps.
import storage

import ./attempt { Attempt }
import ./grades { Marks, counts }
import ./levels { term }
import ./warning

live saved = storage.slot("marks", Marks(), shows_notice: false)
live watcher = warning.watch(:results, @saved.has_failed)

pub live best = @saved.value.best

// The page opens at the first level that isn't handed in.
pub live usual_level = term[term.find_where(level => not @best.has(level.title)) else 0]

pub fn record_if_won(attempt: Attempt) {
  if not counts(attempt) { return }
  before = copy @best
  @saved.change(marks => marks.record(attempt))
  if @best != before { warning.report(:results, @saved.has_failed) }
}
