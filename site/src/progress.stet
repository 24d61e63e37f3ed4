// The player's best results, which the browser keeps.
import storage

import ./grades { Marks }
import ./levels { Level, term }

live saved = storage.slot("marks", Marks {})

pub live best = @saved.value.best
pub live first_unfinished = term.find_where(level => not @best.has(level.title))

pub fn record_win(level: Level, reversals: Size) {
  title = copy level.title
  @saved.change(marks => marks.record(title, reversals))
}
