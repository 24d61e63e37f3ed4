import ./examples { circle, full_house, layout_in, with_eaten }
import ./quiz { pop_quiz }

test "a code reads back, and no part of it reads as anything" (shared: Shared) {
  code = write_code(shared)
  expect read_code(code) == shared and code.percent_encode() == code
  for size in 0..code.size { expect read_code(code[..size]) is none }
}

fn code_around(body: [u8]) -> Text {
  text = codec.base64_url(body)
  "{text.size}.{text}"
}

test "a code with a title or a quiz number that's out of range isn't read" {
  good = bytes.encode(Shared.homemade(Puzzle { title: "Q", layout: circle() }))
  expect read_code(code_around(good.replace("AQ", "BQQ"))) is not none  // A is a text of 1 byte.
  expect read_code(code_around(good.replace("AQ", "@"))) is none

  first = bytes.encode(Shared.quiz(1))
  expect read_code(code_around(first[..first.size - 1] + [u8(2)])) == Shared.quiz(2)
  expect read_code(code_around(first[..first.size - 1] + [u8(0)])) is none
}

test "the longest link is short enough to send" {
  expect write_code(:homemade(Puzzle { title: "🐕".repeat(40), layout: full_house() })).size < 500
}

// These were made when links were new. People may have them still.
test "old links still open the same puzzles" {
  expect read_code("8.wXPHGZIQ") == Shared.quiz(4242)
  expect read_code(
    "110.wTg6gmwtPrZEWm_Dq4NGENYWaGjA3rKkAlsCpIzAYVvACWvA-AHAhzfAYVvA-AHAhzfAYVtowXlkBsF5ZAHBeWQIwXlkA8Au58Au58Au58Au5w"
  ) == Shared.homemade(Puzzle { title: "Zoë", layout: circle() })
}

// This was made when the switches were new.
expect read_code(
  "115.wTg6gmwtPrZEWm_Dq4NGENYWaGjA3rKkAlsCpIzAYVvACWvA-AHAhzfAYVvA-AHAhzfAYVtowXlkBsF5ZAHBJCzAYVvBJCzA-AHALufALufALufALuc"
) == Shared.homemade(Puzzle { title: "Zoë", layout: with_eaten(circle(), [2, 3]) })

// A quiz's link only holds its number, so a change to the dealing would change what it opens.
test "a quiz's number still deals the same quiz" {
  expect pop_quiz(4242).puzzle().layout
    == layout_in(:manor, "homework c2, dog a3, vacuum e1, sock d4, sandwich a2", [
      "sandwich > homework",
      "vacuum > sandwich",
    ])
}
