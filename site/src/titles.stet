// What a homemade puzzle may be called.

// Older links, drafts and kept puzzles may have a title of spaces, but nothing is given one now.
pub type Title = Text where 1 <= it.char_count() <= 40
pub type NewTitle = Title where not it.is_blank()

pub table TitleFault | reason: Str {
  wrong_length       | "A title has 1 to 40 characters."
  blank              | "A title can't be only white space."
}

// The title field, the draft and Keep all go by this.
pub fn new_title(text: Str) -> NewTitle {
  claim succeeds == (1 <= text.char_count() <= 40 and not text.is_blank())
  claim if succeeds { result == text }

  title = Title.of(text) else fail TitleFault.wrong_length
  NewTitle.of(title) else fail TitleFault.blank
}

// Why a puzzle can't be given this title, if it can't.
pub fn title_refusal(text: Str) -> Text? {
  claim (result is none) == (1 <= text.char_count() <= 40 and not text.is_blank())

  _ = new_title(text) catch fault { return fault.reason }
  none
}
