// The player's best results, which the browser keeps.
import storage

import ./attempt { Attempt }
import ./grades { Marks, counts }
import ./levels { term }

live saved = storage.slot("marks", Marks())

pub live best = @saved.value.best
pub live first_unfinished = term.find_where(level => not @best.has(level.title))

pub fn record_if_won(attempt: Attempt) {
  if counts(attempt) { @saved.change(marks => marks.record(attempt)) }
}
