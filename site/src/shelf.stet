// My puzzles: listing them, adding one, recording a win of one, and deleting one.
import widgets/dialog

import ./attempt { Attempt }
import ./checking { Solved }
import ./keeping { kept_as, key_for }
import ./layout { Layout, Puzzle }
import ./puzzle_files
import ./titles { NewTitle }

pub live by_title =
  puzzle_files.all.sorted_by(kept => (kept.puzzle.title, key_for(kept.puzzle.layout)))

pub fn has(layout: Layout) -> Bool { puzzle_files.has(layout) }

// The win only counts if it's of this very puzzle.
pub fn put(title: NewTitle, solved: Solved, best_win: Attempt?) {
  await until not puzzle_files.is_loading
  var kept = kept_as(title, solved, puzzle_files.get(solved.layout))
  if best_win is some(win) { kept.record(win) }
  puzzle_files.set(kept)
}

// This does nothing for a puzzle that isn't kept.
pub action record_if_won(attempt: Attempt) {
  queue if running

  layout = attempt.level.homemade_layout() else return
  if not attempt.is_won() { return }
  await until not puzzle_files.is_loading
  puzzle_files.change(layout, kept => kept.record(attempt))
}

pub action ask_to_delete(puzzle: Puzzle) {
  skip if running

  detail = "Its result will go too."
  if await dialog.confirm(
    "Delete “{puzzle.title}”?",
    detail: detail,
    accept: "Delete",
    is_destructive: true,
  ) {
    delete(puzzle.layout)
  }
}

pub fn delete(layout: Layout) { puzzle_files.remove(layout) }
