// The puzzle that's being made, which the browser keeps.
import storage
import extra/undo

import ./changes { Change, changed, reason_for }
import ./game
import ./layout { Puzzle }

// A refusal is shown beside the part of the maker that it's about.
pub type Part = things | arrows

live saved = storage.slot<Puzzle?>("draft", none, on.outside_change: @history.clear())
var history = undo.History<Puzzle>.new()
var refusal: (Part, Text)? = none

// A saved draft that breaks a rule counts as none.
live saved_puzzle: Puzzle? = if @saved.value is some(found) and found.layout.fault() is none {
  found
} else {
  none
}

pub live puzzle = @saved_puzzle else game.level.puzzle()
pub live can_undo = @history.can_undo()
pub live can_redo = @history.can_redo()

pub fn refusal_about(part: Part) -> Text? {
  (about, reason) = try @refusal
  if about == part { reason } else { none }
}

pub fn forget_refusal() { @refusal = none }

// The first copy is saved at once, so that it stays the draft when another puzzle is played.
pub fn open() {
  @refusal = none
  if @saved_puzzle is none { save(@puzzle) }
}

// Returns false if the change is refused.
pub fn make(change: Change) -> ignorable Bool {
  layout = changed(@puzzle.layout, change) catch fault {
    is_arrow = change is :add_arrow(_) | :turn_arrow(_) | :remove_arrow(_)
    @refusal = (if is_arrow { Part.arrows } else { Part.things }, reason_for(fault))
    return false
  }

  step_to(Puzzle { ..@puzzle, layout })
  true
}

pub fn copy_puzzle_in_play() { step_to(game.level.puzzle()) }

pub fn undo_step() {
  var earlier = copy @puzzle
  if @history.undo(edit earlier) { save(earlier) }
}

pub fn redo_step() {
  var later = copy @puzzle
  if @history.redo(edit later) { save(later) }
}

fn step_to(take next: Puzzle) {
  if next != @puzzle { @history.record(@puzzle) }
  save(next)
}

pub fn save(take next: Puzzle) {
  @refusal = none
  @saved.set(next)
}
