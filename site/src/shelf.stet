// My puzzles. Each is stored by itself, so that two tabs can't lose each other's.
import runs
import storage
import widgets/dialog
import widgets/toasts

import ./attempt { Attempt }
import ./checking { Solved }
import ./keeping { Kept, kept_as, key_for }
import ./layout { Layout, Puzzle }
import ./titles { NewTitle }
import ./warning

live saved = storage.records<Kept>("puzzles", shows_notice: false)
live watcher = warning.watch(:puzzles, @saved.has_failed)

// One that isn't under its own key was put there by hand, and is left out.
live trusted = @saved.all.filter((key, kept) => key == key_for(kept.puzzle.layout))

pub live by_title =
  @trusted.values().sorted_by(kept => (kept.puzzle.title, key_for(kept.puzzle.layout)))

pub fn has(layout: Layout) -> Bool { @saved.all.has(key_for(layout)) }

// The win only counts if it's of this very puzzle.
pub action keep(title: NewTitle, solved: Solved, best_win: Attempt?) {
  queue if running

  await until not @saved.is_loading
  key = key_for(solved.layout)
  var kept = kept_as(title, solved, @saved.all.get(key))
  if best_win is some(win) { kept.record(win) }
  @saved.set(key, kept)
  warn_if_still_failing()
  announce_if_saved(solved.layout)
}

// Waits until the latest change has been saved, or has failed to be. `has_failed` can't say when
// that is, since it stays true from an earlier failure. But the write has begun by the next draw,
// and a tab's calls on files are answered in order, so any read ends after it.
fn wait_for_save() {
  await next_draw()
  _ = await Storage.get_file("puzzles")
  await until @saved.is_saved or @saved.has_failed
}

// The watcher only sees the first failure of a run.
action warn_if_still_failing() {
  restart if running

  if not @saved.has_failed { return }
  await wait_for_save()
  warning.report(:puzzles, @saved.has_failed)
}

// The message goes at the next Keep, or as soon as its puzzle is deleted. Only a toast with a
// button can be taken back.
action announce_if_saved(layout: Layout) {
  restart if running

  await wait_for_save()
  if not @saved.is_saved or not has(layout) { return }
  text = "It's kept under My puzzles."
  await runs.race(
    () => {
      _ = await toasts.show_with_button(text, "OK", kind: :success, duration: 5s)
    },
    () => { await until not has(layout) },
  )
}

// This does nothing for a puzzle that isn't kept.
pub action record_if_won(attempt: Attempt) {
  queue if running

  layout = attempt.level.homemade_layout() else return
  if not attempt.is_won() { return }
  await until not @saved.is_loading
  key = key_for(layout)
  before = @saved.all.get(key)?.best
  @saved.change(key, kept => kept.record(attempt))
  if @saved.all.get(key)?.best != before { warn_if_still_failing() }
}

pub action ask_to_delete(puzzle: Puzzle) {
  skip if running

  detail = "Its result will go too."
  if await dialog.confirm(
    "Delete “{puzzle.title}”?",
    detail: detail,
    accept: "Delete",
    is_destructive: true,
  ) {
    delete(puzzle.layout)
  }
}

pub fn delete(layout: Layout) {
  @saved.remove(key_for(layout))
  warn_if_still_failing()
}
