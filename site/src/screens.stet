// What the page is showing, and the ways from one puzzle or screen to another.
import router
import widgets/toasts

import ./checking { examine }
import ./draft
import ./game
import ./layout { Puzzle }
import ./level { Level, homemade }
import ./links { read_code }
import ./progress
import ./quiz { last_quiz_number, pop_quiz }

// The page is `checking` while it works out the par of a puzzle that's about to be played.
pub type Screen = game | maker | checking
pub type Overlay = report | rules

pub var showing = Screen.game
pub var overlay: Overlay? = none

pub fn show_overlay(chosen: Overlay?) { @overlay = chosen }

// The address keeps a link until another puzzle is picked.
pub fn play(level: Level) {
  if @showing == :checking or not level.is_same_as(game.level) { drop_link() }
  begin(level)
}

// What's saved isn't trusted either, so a kept puzzle is checked again unless it's in play.
pub fn play_kept(puzzle: Puzzle) {
  if game.level.origin is :homemade(solved) and solved.layout == puzzle.layout {
    return play(homemade(puzzle.title, solved))
  }

  drop_link()
  check_and_begin(puzzle)
}

pub fn take_quiz() { play(pop_quiz(1 + Random.below(last_quiz_number))) }

pub fn open_maker() {
  if @showing == :checking { drop_link() }
  draft.open()
  show(:maker)
}

pub fn back_to_game() {
  if @showing == :checking { drop_link() }
  show(:game)
}

task follow_link {
  restart on router.fragment()

  code = router.fragment()
  if not code.is_empty() {
    open_link(code)
  } else if @showing == :checking and router.arrival == :back_forward {
    back_to_game()
  }
}

fn open_link(code: Str) {
  // Opening a link alters nothing that's saved.
  claim never uses Storage.set

  check_and_begin.stop()
  match read_code(code) {
    none => give_up("That link is cut short or damaged.")
    some(:quiz(number)) => begin(pop_quiz(number))
    some(:homemade(puzzle)) => check_and_begin(puzzle)
  }
}

action check_and_begin(puzzle: Puzzle) {
  restart if running

  show(:checking)
  match await examine(puzzle.layout) {
    :solved(solved) => begin(homemade(puzzle.title, solved))
    :unwinnable => give_up("That puzzle can't be won.")
    :too_big => give_up("That puzzle is too big to check.")
    :not_ready => give_up("That puzzle breaks the rules.")
  }
}

fn give_up(reason: Str) {
  toasts.show("{reason} Here's your usual homework.", kind: :error, duration: 15s)
  clear_address()
  begin(progress.usual_level)
}

fn drop_link() {
  check_and_begin.stop()
  clear_address()
}

fn clear_address() {
  if not router.fragment().is_empty() { router.replace("/") }
}

fn begin(level: Level) {
  game.open_level(level)
  show(:game)
}

fn show(screen: Screen) {
  if screen != @showing { Window.scroll("html", 0, 0) }
  if screen != :maker { draft.close() }
  @showing = screen
  @overlay = none
}
