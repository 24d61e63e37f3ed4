import ./examples { circle, full_house }

test "a code reads back, and no part of it reads as anything" (shared: Shared) {
  code = write_code(shared)
  expect read_code(code) == shared and code.percent_encode() == code
  for size in 0..code.size { expect read_code(code[..size]) is none }
}

fn code_around(body: [u8]) -> Text {
  text = codec.base64_url(body)
  "{text.size}.{text}"
}

test "a code with a title or a quiz number that's out of range isn't read" {
  good = bytes.encode(Shared.homemade(Puzzle { title: "Q", layout: circle() }))
  expect read_code(code_around(good.replace("AQ", "BQQ"))) is not none  // A is a text of 1 byte.
  expect read_code(code_around(good.replace("AQ", "@"))) is none

  first = bytes.encode(Shared.quiz(1))
  expect read_code(code_around(first[..first.size - 1] + [u8(2)])) == Shared.quiz(2)
  expect read_code(code_around(first[..first.size - 1] + [u8(0)])) is none
}

test "the longest link is short enough to send" {
  expect write_code(:homemade(Puzzle { title: "🐕".repeat(40), layout: full_house() })).size < 500
}
