// My puzzles. Each is stored by itself, so that two tabs can't lose each other's.
import storage
import widgets/dialog
import widgets/toasts

import ./attempt { Attempt }
import ./checking { Solved }
import ./keeping { Kept, kept_as, key_for }
import ./layout { Layout, Puzzle, Title }

live saved = storage.records<Kept>("puzzles")

// One that isn't under its own key was put there by hand, and is left out.
live trusted = @saved.all.filter((key, kept) => key == key_for(kept.puzzle.layout))

pub live by_title =
  @trusted.values().sorted_by(kept => (kept.puzzle.title, key_for(kept.puzzle.layout)))

// A win that's on the screen counts.
pub action keep(title: Title, solved: Solved, on_screen: Attempt) {
  queue if running

  await until not @saved.is_loading
  key = key_for(solved.layout)
  var kept = kept_as(title, solved, @saved.all.get(key))
  kept.record(on_screen)
  @saved.set(key, kept)
  announce_when_saved()
}

// A save that fails has a notice of its own.
action announce_when_saved() {
  restart if running

  await until @saved.is_saved
  toasts.show("It's kept under My puzzles.", kind: :success)
}

// This does nothing for a puzzle that isn't kept.
pub fn record_if_won(attempt: Attempt) {
  layout = attempt.level.homemade_layout() else return
  if attempt.is_won() { @saved.change(key_for(layout), kept => kept.record(attempt)) }
}

pub action ask_to_delete(puzzle: Puzzle) {
  skip if running

  detail = "Its result will go too."
  if await dialog.confirm(
    "Delete “{puzzle.title}”?",
    detail: detail,
    accept: "Delete",
    is_destructive: true,
  ) {
    delete(puzzle.layout)
  }
}

pub fn delete(layout: Layout) { @saved.remove(key_for(layout)) }
