// The player's best results, which the browser keeps.
import storage

import ./attempt { Attempt }
import ./grades { Marks, counts }
import ./levels { term }

live saved = storage.slot("marks", Marks())

pub live best = @saved.value.best

// The page opens at the first level that isn't handed in.
pub live usual_level = term[term.find_where(level => not @best.has(level.title)) else 0]

pub fn record_if_won(attempt: Attempt) {
  if counts(attempt) { @saved.change(marks => marks.record(attempt)) }
}
