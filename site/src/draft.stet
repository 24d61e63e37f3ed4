// The puzzle that's being made, which the browser keeps.
import storage
import widgets/dialog

import ./changes { Change, changed, reason_for }
import ./draft_history { DraftHistory }
import ./game
import ./layout { Puzzle }

// A refused edit's reason is shown beside the part of the maker that it's about.
pub type Part = things | arrows

// Undo starts afresh after another tab's edit, which it would otherwise erase.
live saved = storage.slot<Puzzle?>(
  "draft",
  none,
  shows_notice: false,
  on.outside_change: @history.forget_steps(),
)

pub live has_failed = @saved.has_failed
var history = DraftHistory()
var edit_refusal: (Part, Text)? = none

// A saved draft that breaks a rule counts as none.
live saved_puzzle: Puzzle? = if @saved.value is some(found) and found.layout.fault() is none {
  found
} else {
  none
}

pub live puzzle = @saved_puzzle else game.level.puzzle()
pub live title_field: Text = @history.refused_text() else @puzzle.title
pub live can_undo = @history.can_undo()
pub live can_redo = @history.can_redo()

pub fn edit_refusal_about(part: Part) -> Text? {
  (about, reason) = try @edit_refusal
  if about == part { reason } else { none }
}

pub fn forget_edit_refusal() { @edit_refusal = none }

// The first copy is saved at once, so that it stays the draft when another puzzle is played.
pub fn open() {
  @edit_refusal = none
  if @saved_puzzle is none { save(@puzzle) }
}

pub fn close() {
  @history.finish_typing()
  @history.drop_refused_text()
}

// Returns false if the change is refused.
pub fn make(change: Change) -> ignorable Bool {
  layout = changed(@puzzle.layout, change) catch fault {
    is_arrow = change is :add_arrow(_) | :turn_arrow(_) | :remove_arrow(_) | :set_eaten(_, _)
    @edit_refusal = (if is_arrow { Part.arrows } else { Part.things }, reason_for(fault))
    return false
  }

  step_to(Puzzle { ..@puzzle, layout })
  true
}

// Each key is saved.
pub fn type_title(text: Str) { save(@history.type_title(@puzzle, text)) }

pub fn finish_title() { @history.finish_typing() }

pub action copy_puzzle_in_play() {
  skip if running

  in_play = game.level.puzzle()

  // If another tab changes the draft meanwhile, the yes wasn't about that one.
  while @puzzle != in_play {
    asked_about = copy @puzzle
    is_agreed = await dialog.confirm(
      "Replace your draft?",
      detail: "“{asked_about.title}” will make way for a copy of the puzzle in play.",
      accept: "Replace",
      is_destructive: true,
    )

    if not is_agreed { return }
    if @puzzle == asked_about { return replace_with(in_play) }
  }
}

pub fn replace_with(take other: Puzzle) {
  @history.drop_refused_text()
  step_to(other)
}

pub fn undo_step() {
  if @history.undo(@puzzle) is some(earlier) { save(earlier) }
}

pub fn redo_step() {
  if @history.redo(@puzzle) is some(later) { save(later) }
}

fn step_to(take next: Puzzle) {
  @history.record_edit(@puzzle, next)
  save(next)
}

pub fn save(take next: Puzzle) {
  @edit_refusal = none
  @saved.set(next)
}
