// The files that hold the kept puzzles, and when a change to them has been written. Each puzzle has
// a file to itself, so that two tabs can't lose each other's.
import storage

import ./keeping { Kept, key_for }
import ./layout { Layout }

live saved = storage.records<Kept>("puzzles", shows_notice: false)

pub live is_loading = @saved.is_loading
pub live is_saved = @saved.is_saved
pub live has_failed = @saved.has_failed

// This goes up for each change that can't be saved when `has_failed` is already true.
pub var failures = 0

// One that isn't under its own key was put there by hand, and is left out.
pub live all = @saved.all.filter((key, kept) => key == key_for(kept.puzzle.layout)).values()

pub fn has(layout: Layout) -> Bool { @saved.all.has(key_for(layout)) }

pub fn get(layout: Layout) -> Kept? { @saved.all.get(key_for(layout)) }

pub fn set(take kept: Kept) {
  @saved.set(key_for(kept.puzzle.layout), kept)
  count_if_still_failing()
}

// This does nothing for a puzzle that has no file.
pub fn change(layout: Layout, make_change: fn(edit Kept)) {
  key = key_for(layout)
  before = copy @saved.all.get(key)
  @saved.change(key, make_change)
  if @saved.all.get(key) != before { count_if_still_failing() }
}

pub fn remove(layout: Layout) {
  @saved.remove(key_for(layout))
  count_if_still_failing()
}

// Waits until the latest change has been saved, or has failed to be. `has_failed` can't say when
// that is, since it stays true from an earlier failure. So this rests on an ordering that storage
// doesn't promise: the write has begun by the next draw, and a tab's calls on files are answered in
// order, so any read ends after it.
//
// warning.tests guards that, in "a Keep that works doesn't warn for a moment because the one before
// it failed". If a new toolchain breaks that test, look here first.
pub fn wait_for_save() {
  await next_draw()
  _ = await Storage.get_file("puzzles")
  await until @is_saved or @has_failed
}

action count_if_still_failing() {
  restart if running

  if not @has_failed { return }
  await wait_for_save()
  if @has_failed { @failures += 1 }
}
