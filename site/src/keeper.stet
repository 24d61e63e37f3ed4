// What pressing Keep does: which win it counts, and what it says.
//
// It counts the best win since the puzzle came into play. Playing another puzzle forgets that win,
// and so does deleting this one, but a win that's on the screen always counts.
import runs
import widgets/toasts

import ./attempt { Attempt }
import ./checking { Solved }
import ./game
import ./layout { Layout }
import ./level { Level }
import ./puzzle_files
import ./shelf
import ./titles { NewTitle, new_title }

var remembered_win: Attempt? = none

live is_kept = game.level.homemade_layout() is some(layout) and shelf.has(layout)

// The game calls this for everything that comes onto the screen.
pub fn remember_if_best(on_screen: Attempt) {
  @remembered_win = better_win(@remembered_win, on_screen)
}

// The puzzle may be deleted here or in another tab.
task forget_win_when_deleted {
  restart on @is_kept

  if not @is_kept { @remembered_win = none }
}

pub fn keep(level: Level) {
  :homemade(solved) = level.origin else return
  title = new_title(level.title) catch fault {
    // Only a puzzle from an older link or card can be in play without a name.
    advice = "To keep this puzzle, copy it in the maker and name it."
    return toasts.show("{fault.reason} {advice}", kind: :error, duration: 15s)
  }

  put_on_shelf(title, solved, better_win(@remembered_win, game.current))
}

action put_on_shelf(title: NewTitle, solved: Solved, best_win: Attempt?) {
  queue if running

  await shelf.put(title, solved, best_win)
  announce_if_saved(solved.layout)
}

// The message goes at the next Keep, or as soon as its puzzle is deleted. Only a toast with a
// button can be taken back.
action announce_if_saved(layout: Layout) {
  restart if running

  await puzzle_files.wait_for_save()
  if not puzzle_files.is_saved or not shelf.has(layout) { return }
  text = "It's kept under My puzzles."
  await runs.race(
    () => {
      _ = await toasts.show_with_button(text, "OK", kind: :success, duration: 5s)
    },
    () => { await until not shelf.has(layout) },
  )
}

// The best win of the puzzle in play, out of an earlier one and the game that's on the screen.
pub fn better_win(earlier: Attempt?, on_screen: Attempt) -> Attempt? {
  // It's one of the two, and never a win of a level or of another puzzle.
  claim if result is some(win) {
    (identical(result, earlier) or identical(win, on_screen)) and wins_same_puzzle(win, on_screen)
  }

  // No win of the puzzle on the screen is dropped, except for one that's at least as good.
  claim if wins_same_puzzle(on_screen, on_screen) {
    result is some(win) and win.reversals <= on_screen.reversals
  }

  claim if earlier is some(other) and wins_same_puzzle(other, on_screen) {
    result is some(win) and win.reversals <= other.reversals
  }

  layout = try on_screen.level.homemade_layout()
  if earlier is some(win) and win.is_won() and win.level.homemade_layout() == layout {
    if not on_screen.is_won() or win.reversals <= on_screen.reversals { return win }
  }

  if on_screen.is_won() { on_screen } else { none }
}

spec fn wins_same_puzzle(attempt: Attempt, other: Attempt) -> Bool {
  attempt.is_won()
    and attempt.level.origin is :homemade(one)
    and other.level.origin is :homemade(another)
    and one.layout == another.layout
}
