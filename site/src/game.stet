// The game that's being played.
import extra/undo

import ./attempt { Attempt }
import ./events { stages_of_move }
import ./keeper
import ./level { Level }
import ./motion
import ./progress
import ./pursuits { pursuits_if_reversed, pursuits_in }
import ./shelf
import ./sound

pub var current = Attempt(progress.usual_level)
var history = undo.History<Attempt>.new()

// This goes up at every move, undo or change of level.
pub var revision = 0

// The index of the arrow under the pointer or the focus ring, whose reversal is being previewed.
pub var considered: Size? = none
pub var shows_verdict = false

pub live level = @current.level
pub live routes = @current.routes
pub live is_won = @current.is_won()
pub live can_undo = @history.can_undo()
pub live can_redo = @history.can_redo()
pub live chases = pursuits_in(@routes, @current.position)

pub live previewed_chases = if @considered is some(index) {
  pursuits_if_reversed(@routes, @current.position, index)
} else {
  @chases
}

// The verdict waits for the winning move to play out, and goes away if that move is taken back.
task present_verdict {
  restart on @is_won

  @shows_verdict = false
  if not @is_won { return }
  await sleep(1300ms)
  @shows_verdict = true
  sound.play(:fanfare)
}

pub fn dismiss_verdict() { @shows_verdict = false }

pub fn consider(index: Size?) {
  @considered = if @is_won { none } else { index }
}

// Choosing the level that's in play is one more way to start it over, so Undo can take that back.
pub fn open_level(chosen: Level) {
  if chosen.is_same_as(@level) { return start_over() }
  motion.halt()
  @history.clear()
  switch_to(Attempt(chosen))
}

pub fn reverse_arrow(index: Size) {
  next = @current.after(index) else return
  motion.play_move(@current.position.places, stages_of_move(@routes, @current.position, index))
  @history.record(@current)
  switch_to(next)
  progress.record_if_won(@current)
  shelf.record_if_won(@current)
}

// Starting over is a step like any other, so Undo takes it back.
pub fn start_over() {
  if @current.reversals == 0 { return }
  @history.record(@current)
  glide_to(@current.restarted())
}

pub fn undo_step() {
  var earlier = copy @current
  if @history.undo(edit earlier) { return_to(earlier) }
}

pub fn redo_step() {
  var later = copy @current
  if @history.redo(edit later) { return_to(later) }
}

// Undo or Redo may bring back a win from before its puzzle was kept.
fn return_to(step: Attempt) {
  glide_to(step)
  shelf.record_if_won(@current)
}

fn glide_to(next: Attempt) {
  motion.glide(@current.position.places, next.position.places)
  switch_to(next)
}

fn switch_to(next: Attempt) {
  @current = next
  keeper.remember_if_best(next)
  @considered = none
  @revision += 1
}
