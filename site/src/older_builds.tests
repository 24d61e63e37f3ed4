// What older builds wrote into links and storage, which people may have still. Never work one of
// these texts out afresh: if a test here fails, it's the code that has to change.
import test_tabs { css, wait }

import ./examples { circle, layout_in, usual_excuse, usual_tiles, with_eaten }
import ./helpers {
  check_draft, choose_level, copy_link, drawn_tiles, heading, my_puzzles, open_maker,
  open_quick_tab, refusal, run_check, switched_on, win,
}
import ./keeping { key_for }
import ./layout { Puzzle }
import ./links { Shared, read_code }
import ./quiz { pop_quiz }

// These were made when links were new.
test "old links still open the same puzzles" {
  expect read_code("8.wXPHGZIQ") == Shared.quiz(4242)
  expect read_code(
    "110.wTg6gmwtPrZEWm_Dq4NGENYWaGjA3rKkAlsCpIzAYVvACWvA-AHAhzfAYVvA-AHAhzfAYVtowXlkBsF5ZAHBeWQIwXlkA8Au58Au58Au58Au5w"
  ) == Shared.homemade(Puzzle { title: "Zoë", layout: circle() })
}

// This was made when the switches were new.
expect read_code(
  "115.wTg6gmwtPrZEWm_Dq4NGENYWaGjA3rKkAlsCpIzAYVvACWvA-AHAhzfAYVvA-AHAhzfAYVtowXlkBsF5ZAHBJCzAYVvBJCzA-AHALufALufALufALuc"
) == Shared.homemade(Puzzle { title: "Zoë", layout: with_eaten(circle(), [2, 3]) })

// A quiz's link only holds its number, so a change to the dealing would change what it opens.
test "a quiz's number still deals the same quiz" {
  expect pop_quiz(4242).puzzle().layout
    == layout_in(:manor, "homework c2, dog a3, vacuum e1, sock d4, sandwich a2", [
      "sandwich > homework",
      "vacuum > sandwich",
    ])
}

test "a quiz in each house, and with each guest, is still dealt the same" {
  expect pop_quiz(2).puzzle().layout
    == layout_in(:bungalow, "homework a3, dog e3, vacuum d4, sock b1, duck d2", [
      "duck > homework", "duck > vacuum",
    ])
  expect pop_quiz(4).puzzle().layout
    == layout_in(:cat_house, "homework d3, dog a1, vacuum c2, sock b3, sandwich c1", [
      "sandwich > homework",
      "vacuum > sandwich",
    ])
  expect pop_quiz(6).puzzle().layout
    == layout_in(:manor, "homework f4, dog b4, vacuum d2, sock e2, grandpa c1", [
      "grandpa > homework", "grandpa > vacuum",
    ])
  expect pop_quiz(7).puzzle().layout
    == layout_in(:flooded_house, "homework d2, dog a3, vacuum b4, sock a2, cat c3", [
      "cat > dog", "cat > vacuum",
    ])
}

// A puzzle that's stored under any other key isn't shown, so the keys must never change.
expect key_for(circle())
  == "g0YQ1hZoaMDesqQCWwKkjMBhW8AJa8D4AcCHN8BhW8D4AcCHN8BhW2jBeWQGwXlkAcF5ZAjBeWQDwC7nwC7nwC7nwC7n"

expect key_for(with_eaten(circle(), [2, 3]))
  == "g0YQ1hZoaMDesqQCWwKkjMBhW8AJa8D4AcCHN8BhW8D4AcCHN8BhW2jBeWQGwXlkAcEkLMBhW8EkLMD4AcAu58Au58Au58Au5w"

// The build from before there were switches wrote these.
const old_puzzle = `{"title":"The usual excuse","layout":{"home":"cottage","spots":[{"placed":7},{"placed":3},{"placed":12},{"placed":15},"absent","absent","absent","absent"],"arrows":[{"eater":"dog","meal":"homework"},{"eater":"vacuum","meal":"sock"}]}}`
const old_key = "g0YQ1hZoaMDesqICWwKkjMBhW8AJa8D4AcCHN2jBeWQHwXlkA8F5ZAzBeWQPwC7nwC7nwC7nwC7n"
const old_link = "/#110.wTg6gmwtPrZQVGhlIHVzdWFsIGV4Y3VzZYNGENYWaGjA3rKiAlsCpIzAYVvACWvA-AHAhzdowXlkB8F5ZAPBeWQMwXlkD8Au58Au58Au58Au5w"

test "an old link, draft and kept puzzle are still one puzzle, with its result" with test_tabs {
  set_time_limit(120s)
  tab = open_quick_tab("/")
  tab.store(:local, "draft", old_puzzle)
  tab.store_file("puzzles/{old_key}", concat([`{"puzzle":`, old_puzzle, `,"par":3,"best":3}`]))
  tab.visit(old_link)
  tab.reload()
  wait(1s)
  expect heading(tab) == "Homemade The usual excuse" and drawn_tiles(tab) == usual_tiles
  expect copy_link(tab) == old_link
  expect my_puzzles(tab) == ["The usual excuse | Best 3, par 3 | A+"]

  // With another level in play, the maker can only have this puzzle from the draft.
  choose_level(tab, "Doggy bag")
  open_maker(tab)
  expect drawn_tiles(tab) == usual_tiles and run_check(tab) == "Par is 3."
  expect switched_on(tab).is_empty()
  tab.type("Title", "Old faithful")
  tab.click("Keep")
  expect my_puzzles(tab) == ["Old faithful | Best 3, par 3 | A+"]
}

// The build from before a title of spaces was refused wrote this.
const nameless_link = "/#92.wTg6gmwtPrZDICAgg0YQ1hZoaMDesqICWwKkjMBhW8AJa8D4AcCHN2jBeWQHwXlkA8F5ZAzBeWQPwC7nwC7nwC7nwC7n"

test "an old link, draft and kept puzzle with a title of spaces open, and need a name to be kept"
    with test_tabs {
  set_time_limit(180s)
  tab = open_quick_tab("/")
  nameless = old_puzzle.replace("The usual excuse", "   ")
  tab.store(:local, "draft", nameless)
  tab.store_file("puzzles/{old_key}", concat([`{"puzzle":`, nameless, `,"par":3,"best":3}`]))
  tab.visit(nameless_link)
  tab.reload()
  wait(1s)
  expect heading(tab) == "Homemade" and copy_link(tab) == nameless_link
  win(tab, [1, 2, 2])
  choose_level(tab, "Doggy bag")
  tab.click("Levels")
  expect tab.texts(css(".kept .mark")) == ["A+"]
  tab.click(css(".kept .assignment"))
  wait(1s)
  win(tab, [1, 2, 2])

  choose_level(tab, "Doggy bag")
  open_maker(tab)
  expect drawn_tiles(tab) == usual_tiles and run_check(tab) == "Par is 3."
  expect tab.value("Title") == "   " and tab.is_disabled("Keep")
  expect refusal(tab) == "A title can't be only white space."
  tab.type("Title", "Named at last")
  tab.click("Keep")
  expect my_puzzles(tab) == ["Named at last | Best 3, par 3 | A+"]
}

test "Keep in the game doesn't make a nameless card out of an old link" with test_tabs {
  set_time_limit(120s)
  tab = open_quick_tab(nameless_link)
  tab.click("Keep")
  expect my_puzzles(tab).is_empty()
  expect tab.has_text(css(".toast"), "A title can't be only white space.")
}

test "an old result still shows after a new win, which a copy of its level doesn't share"
    with test_tabs {
  set_time_limit(120s)
  tab = open_quick_tab("/")
  marks = `{"best":{"Moving target":5}}`
  tab.store(:local, "marks", marks)
  win(tab, [1, 2, 2])
  check_draft(tab, "The usual excuse", usual_excuse())
  tab.click("Keep")
  expect my_puzzles(tab) == ["The usual excuse | Par 3"]
  tab.click("Levels")
  expect tab.texts(css(".result")) == ["Best 3, par 3", "Best 5, par 4"]
}
