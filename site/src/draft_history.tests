import ./examples { usual_excuse }

const first = Puzzle { title: "First", layout: usual_excuse() }
const moved = Puzzle { ..first, layout: usual_excuse(homework: "b3") }

test "refused text is undone after later edits, even if they came back to the same puzzle" {
  var history = DraftHistory()
  expect history.type_title(first, "") == first
  history.record_edit(first, moved)
  history.record_edit(moved, first)
  expect history.undo(first) == moved and history.undo(moved) == first
  expect history.refused_text() == "" and history.can_undo()
  expect history.undo(first) is none
  expect history.refused_text() is none and not history.can_undo()

  // The edits can be redone, but the text can't.
  expect history.redo(first) == moved and history.refused_text() is none
}

test "typing that ends in a refusal, or in the title that it began with, leaves Redo alone" {
  var history = DraftHistory()
  history.record_edit(first, moved)
  expect history.undo(moved) == first
  retitled = history.type_title(first, "Second")
  expect retitled.title == "Second" and history.can_undo() and not history.can_redo()
  expect history.type_title(retitled, each("", "First")) == first
  history.finish_typing()
  expect history.can_redo() and history.redo(first) == moved
}
