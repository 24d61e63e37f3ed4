// The puzzle that's being made, which the browser keeps.
import storage
import extra/undo
import widgets/dialog

import ./changes { Change, changed, reason_for }
import ./game
import ./layout { Puzzle, Title }
import ./warning

// A refusal is shown beside the part of the maker that it's about.
pub type Part = things | arrows | title

live saved = storage.slot<Puzzle?>("draft", none, shows_notice: false, on.outside_change: forget_steps())
live watcher = warning.watch(:draft, @saved.has_failed)
var history = undo.History<Puzzle>.new()
var refusal: (Part, Text)? = none

// A run of typing is one step. This is what's in the field, and the draft from before it began.
var typing: (Text, Puzzle)? = none

// A saved draft that breaks a rule counts as none.
live saved_puzzle: Puzzle? = if @saved.value is some(found) and found.layout.fault() is none {
  found
} else {
  none
}

pub live puzzle = @saved_puzzle else game.level.puzzle()
pub live title_field: Text = if @typing is some((text, _)) { text } else { @puzzle.title }
live is_retitled = @typing is some((_, before)) and before != @puzzle
pub live can_undo = @history.can_undo() or @is_retitled
pub live can_redo = @history.can_redo() and not @is_retitled

pub fn refusal_about(part: Part) -> Text? {
  (about, reason) = try @refusal
  if about == part { reason } else { none }
}

pub fn forget_refusal() { @refusal = none }

// The first copy is saved at once, so that it stays the draft when another puzzle is played.
pub fn open() {
  @refusal = none
  if @saved_puzzle is none { save(@puzzle) }
}

// Returns false if the change is refused.
pub fn make(change: Change) -> ignorable Bool {
  layout = changed(@puzzle.layout, change) catch fault {
    is_arrow = change is :add_arrow(_) | :turn_arrow(_) | :remove_arrow(_) | :set_eaten(_, _)
    @refusal = (if is_arrow { Part.arrows } else { Part.things }, reason_for(fault))
    return false
  }

  step_to(Puzzle { ..@puzzle, layout })
  true
}

// Each key is saved. While the field holds no title, the draft has the one from before the typing.
pub fn type_title(text: Str) {
  before = if @typing is some((_, earlier)) { earlier } else { @puzzle }
  @typing = (text, before)
  if Title.of(text) is some(title) { return save(Puzzle { ..before, title }) }
  save(before)
  @refusal = (:title, "A title has 1 to 40 characters.")
}

pub fn finish_title() {
  if @is_retitled and @typing is some((_, before)) { @history.record(before) }
  @typing = none
}

pub action copy_puzzle_in_play() {
  skip if running

  in_play = game.level.puzzle()

  // If another tab changes the draft meanwhile, the yes wasn't about that one.
  while @puzzle != in_play {
    asked_about = copy @puzzle
    is_agreed = await dialog.confirm(
      "Replace your draft?",
      detail: "“{asked_about.title}” will make way for a copy of the puzzle in play.",
      accept: "Replace",
      is_destructive: true,
    )

    if not is_agreed { return }
    if @puzzle == asked_about { return replace_with(in_play) }
  }
}

pub fn replace_with(take other: Puzzle) { step_to(other) }

pub fn undo_step() {
  finish_title()
  var earlier = copy @puzzle
  if @history.undo(edit earlier) { save(earlier) }
}

pub fn redo_step() {
  finish_title()
  var later = copy @puzzle
  if @history.redo(edit later) { save(later) }
}

// Otherwise Undo would erase what another tab has done.
fn forget_steps() {
  @history.clear()
  @typing = none
}

fn step_to(take next: Puzzle) {
  finish_title()
  if next != @puzzle { @history.record(@puzzle) }
  save(next)
}

pub fn save(take next: Puzzle) {
  @refusal = none
  @saved.set(next)
}
