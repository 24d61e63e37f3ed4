// The puzzle that's being made, which the browser keeps.
import storage
import extra/undo
import widgets/dialog

import ./changes { Change, changed, reason_for }
import ./game
import ./layout { Puzzle }
import ./titles { new_title }
import ./warning

// A refusal is shown beside the part of the maker that it's about.
pub type Part = things | arrows

// Text that was refused as a title. Undo takes back the edits made since, and then the text.
data Refused { text: Text, later_edits: Size = 0 }

live saved =
  storage.slot<Puzzle?>("draft", none, shows_notice: false, on.outside_change: forget_steps())

live watcher = warning.watch(:draft, @saved.has_failed)
var history = undo.History<Puzzle>.new()
var refusal: (Part, Text)? = none

// A run of typing is one step. This is the draft from before it began.
var before_typing: Puzzle? = none
var refused: Refused? = none

// A saved draft that breaks a rule counts as none.
live saved_puzzle: Puzzle? = if @saved.value is some(found) and found.layout.fault() is none {
  found
} else {
  none
}

pub live puzzle = @saved_puzzle else game.level.puzzle()
pub live title_field: Text = @refused?.text else @puzzle.title
live is_retitled = @before_typing is some(before) and before != @puzzle
live is_just_refused = @refused?.later_edits == 0
pub live can_undo = @history.can_undo() or @is_retitled or @is_just_refused
pub live can_redo = @history.can_redo() and not @is_retitled

pub fn refusal_about(part: Part) -> Text? {
  (about, reason) = try @refusal
  if about == part { reason } else { none }
}

pub fn forget_refusal() { @refusal = none }

// The first copy is saved at once, so that it stays the draft when another puzzle is played.
pub fn open() {
  @refusal = none
  if @saved_puzzle is none { save(@puzzle) }
}

pub fn close() {
  finish_title()
  @refused = none
}

// Returns false if the change is refused.
pub fn make(change: Change) -> ignorable Bool {
  layout = changed(@puzzle.layout, change) catch fault {
    is_arrow = change is :add_arrow(_) | :turn_arrow(_) | :remove_arrow(_) | :set_eaten(_, _)
    @refusal = (if is_arrow { Part.arrows } else { Part.things }, reason_for(fault))
    return false
  }

  step_to(Puzzle { ..@puzzle, layout })
  true
}

// Each key is saved. While the field holds no title, the draft has the one from before the typing.
pub fn type_title(text: Str) {
  before = @before_typing else @puzzle
  @before_typing = before
  title = new_title(text) catch _ {
    @refused = Refused { text }
    return save(before)
  }

  @refused = none
  save(Puzzle { ..before, title })
}

pub fn finish_title() {
  if @is_retitled and @before_typing is some(before) { @history.record(before) }
  @before_typing = none
}

pub action copy_puzzle_in_play() {
  skip if running

  in_play = game.level.puzzle()

  // If another tab changes the draft meanwhile, the yes wasn't about that one.
  while @puzzle != in_play {
    asked_about = copy @puzzle
    is_agreed = await dialog.confirm(
      "Replace your draft?",
      detail: "“{asked_about.title}” will make way for a copy of the puzzle in play.",
      accept: "Replace",
      is_destructive: true,
    )

    if not is_agreed { return }
    if @puzzle == asked_about { return replace_with(in_play) }
  }
}

pub fn replace_with(take other: Puzzle) {
  @refused = none
  step_to(other)
}

pub fn undo_step() {
  finish_title()
  if @is_just_refused {
    @refused = none
    return
  }

  var earlier = copy @puzzle
  if not @history.undo(edit earlier) { return }
  count_edits(-1)
  save(earlier)
}

pub fn redo_step() {
  finish_title()
  var later = copy @puzzle
  if not @history.redo(edit later) { return }
  if later.title != @puzzle.title { @refused = none }
  count_edits(1)
  save(later)
}

// Otherwise Undo would erase what another tab has done.
fn forget_steps() {
  @history.clear()
  @before_typing = none
  if edit @refused is some(typed) { typed.later_edits = 0 }
}

fn count_edits(more: Int) {
  if edit @refused is some(typed) { typed.later_edits += more }
}

fn step_to(take next: Puzzle) {
  finish_title()
  if next != @puzzle {
    @history.record(@puzzle)
    count_edits(1)
  }

  save(next)
}

pub fn save(take next: Puzzle) {
  @refusal = none
  @saved.set(next)
}
