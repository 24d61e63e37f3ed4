// What follows the # in a link. It holds no par, since the page works that out again.
import bytes { Bytes }
import codec

import ./layout { Puzzle }
import ./level { Level }
import ./quiz { QuizNumber }

pub type Shared = quiz(QuizNumber) | homemade(Puzzle)
Shared is Bytes

// The term's levels have no links.
pub fn shared_for(level: Level) -> Shared? {
  claim match level.origin {
    :term => result is none
    :quiz(number) => result is some(:quiz(shared)) and shared == number
    :homemade(_) => result is some(:homemade(puzzle))
      and puzzle.title == level.title
      and puzzle.layout.home == level.home
      and puzzle.layout.starts_at(level.start)
  }

  match level.origin {
    :term => none
    :quiz(number) => :quiz(number)
    :homemade(solved) => :homemade(Puzzle { title: level.title, layout: solved.layout })
  }
}

// The code starts with its own length, so that one that's cut short is never taken for another.
pub fn write_code(shared: Shared) -> Text {
  claim read_code(result) == shared
  claim every part: Text {
    if part.size < result.size and part.bytes.is_prefix_of(result.bytes) { read_code(part) is none }
  }

  body = codec.base64_with(bytes.encode(shared), codec.base64_url_safe)
  "{body.size}.{body}"
}

pub fn read_code(code: Str) -> Shared? {
  (size, some(body)) = code.cut('.') else return none
  if size.to_int() != body.size { return none }
  bytes.try_decode<Shared>(try codec.from_base64_exact(body, codec.base64_url_safe))
}
