// What Undo and Redo do in the maker. One Undo takes back the latest thing that was done, which is
// an edit, a run of typing, or text that was refused as a title. Only the first two can be redone.
import extra/undo

import ./layout { Puzzle }
import ./titles { new_title }

// The number tells a version from an earlier one that has the same puzzle.
data Version { number: Size, puzzle: Puzzle }

// Typing that isn't among the steps. A run that has changed the title becomes one step when it
// ends. Refused text never does, and stays in the field while later versions come and go.
type Typing = retitling(before: Puzzle) | refused(text: Text, typed_on: Size)

// The draft itself is kept in storage, so the methods are given it, and return what it becomes.
pub type DraftHistory { steps: undo.History<Version>, version: Size = 0, typing: Typing? = none }

pub fn DraftHistory.new() -> DraftHistory { DraftHistory { steps: undo.History<Version>.new() } }

pub fn DraftHistory.refused_text(self) -> Text? {
  if @typing is some(:refused(text, _)) { text } else { none }
}

pub fn DraftHistory.can_undo(self) -> Bool {
  @steps.can_undo() or @is_retitling() or @is_refused_text_latest()
}

pub fn DraftHistory.can_redo(self) -> Bool { @steps.can_redo() and not @is_retitling() }

// This is none if the draft stays as it is.
pub fn DraftHistory.undo(edit self, draft: Puzzle) -> Puzzle? {
  @finish_typing()
  if @is_refused_text_latest() {
    @drop_refused_text()
    return none
  }

  var earlier = Version { number: @version, puzzle: draft }
  if not @steps.undo(edit earlier) { return none }
  @version = earlier.number
  earlier.puzzle
}

// This is none if there's nothing to redo.
pub fn DraftHistory.redo(edit self, draft: Puzzle) -> Puzzle? {
  @finish_typing()
  var later = Version { number: @version, puzzle: draft }
  if not @steps.redo(edit later) { return none }
  @version = later.number
  if later.puzzle.title != draft.title { @drop_refused_text() }
  later.puzzle
}

// An edit that changes nothing isn't a step.
pub fn DraftHistory.record_edit(edit self, before: Puzzle, after: Puzzle) {
  @finish_typing()
  if after != before { @add_step(before) }
}

// While the field holds no title, the draft has the one from before the typing.
pub fn DraftHistory.type_title(edit self, draft: Puzzle, text: Str) -> Puzzle {
  before = if @typing is some(:retitling(earlier)) { copy earlier } else { copy draft }
  title = new_title(text) catch _ {
    @typing = :refused(text, @version)
    return before
  }

  @typing = if title == before.title { none } else { :retitling(before) }
  Puzzle { ..before, title }
}

pub fn DraftHistory.finish_typing(edit self) {
  some(:retitling(before)) = copy @typing else return
  @add_step(before)
  @typing = none
}

pub fn DraftHistory.drop_refused_text(edit self) {
  if @typing is some(:refused(_, _)) { @typing = none }
}

// Refused text stays in the field, and is then all that there is to undo.
pub fn DraftHistory.forget_steps(edit self) {
  @steps.clear()
  @typing = if @refused_text() is some(text) { :refused(text, @version) } else { none }
}

fn DraftHistory.add_step(edit self, before: Puzzle) {
  @steps.record(Version { number: @version, puzzle: before })
  @version += 1
}

fn DraftHistory.is_retitling(self) -> Bool { @typing is some(:retitling(_)) }

fn DraftHistory.is_refused_text_latest(self) -> Bool {
  @typing is some(:refused(_, typed_on)) and typed_on == @version
}
