import json
import test_tabs { css, wait }

import ./examples { circle, circle_at_par, usual_excuse }
import ./helpers {
  check_draft, copy_link, drawn_tiles, heading, link_to, my_puzzles, open_maker, open_quick_tab,
  place, press_arrows, replace_draft, run_check, said_kept, switch_of, switched_on, win,
}
import ./keeping { Kept }

with test_tabs

test "a kept puzzle has a result of its own, and keeping it again only renames it" {
  set_time_limit(180s)
  tab = open_quick_tab("/")
  check_draft(tab, "The final exam", circle())
  tab.click("Keep")
  expect tab.is_visible(said_kept) and my_puzzles(tab) == ["The final exam | Par 5"]
  tab.click("Play")
  win(tab, circle_at_par)
  expect my_puzzles(tab) == ["The final exam | Best 5, par 5 | A+"]
  tab.reload()
  expect my_puzzles(tab) == ["The final exam | Best 5, par 5 | A+"]
  tab.click("Levels")
  expect tab.is_visible("0 of 15 handed in, 0 at par")
  tab.click(css(".week:not(.mine) strong", text: "The final exam"))
  expect heading(tab) == "Week 3, Friday The final exam" and tab.is_visible("Par is 9")

  check_draft(tab, "Round and round", circle())
  tab.click("Keep")
  expect my_puzzles(tab) == ["Round and round | Best 5, par 5 | A+"]
  check_draft(tab, "Round and round", usual_excuse(homework: "b3"))
  tab.click("Keep")
  expect my_puzzles(tab).sorted()
    == ["Round and round | Best 5, par 5 | A+", "Round and round | Par 4"]
  tab.click("Play")
  win(tab, [1, 2, 2, 2])
  expect my_puzzles(tab).sorted()
    == ["Round and round | Best 4, par 4 | A+", "Round and round | Best 5, par 5 | A+"]
}

test "Keep in the game gives the card the title that's in play, and leaves its result" {
  set_time_limit(120s)
  tab = open_quick_tab("/")
  open_maker(tab)
  tab.type("Title", "Old")
  expect run_check(tab) == "Par is 3."
  tab.click("Keep")
  tab.click("Play")
  win(tab, [1, 2, 2])
  tab.click("Back to the maker")
  tab.type("Title", "New")
  tab.click("Keep")
  expect my_puzzles(tab) == ["New | Best 3, par 3 | A+"]
  tab.click("Back to the game")
  expect heading(tab) == "Homemade Old"
  tab.click("Keep")
  expect my_puzzles(tab) == ["Old | Best 3, par 3 | A+"]
}

test "picking a kept puzzle checks it again, and takes a link's place" {
  set_time_limit(120s)
  tab = open_quick_tab(link_to("Linked", usual_excuse()))
  forged = Kept { puzzle: Puzzle { title: "Forged", layout: circle() }, par: 2 }
  tab.store_file("puzzles/{key_for(circle())}", json.encode(forged).bytes)
  tab.click("Levels")
  tab.click(css(".kept strong"))
  wait(1s)
  expect heading(tab) == "Homemade Forged" and tab.is_visible("Par is 5") and tab.address() == "/"
}

test "deleting asks first, and a later win doesn't bring the puzzle back" {
  set_time_limit(120s)
  tab = open_quick_tab("/")
  check_draft(tab, "Other", usual_excuse())
  tab.click("Keep")
  check_draft(tab, "Circle", circle())
  tab.click("Keep")
  tab.click("Play")
  for (answer, left) in [("Cancel", 2), ("Delete", 1)] {
    tab.click("Levels")
    tab.click("Delete Circle")
    tab.click(answer)
    expect tab.count(css(".kept")) == left
    tab.click("Close")
  }

  win(tab, circle_at_par)
  tab.reload()
  expect my_puzzles(tab) == ["Other | Par 3"]
}

test "two tabs that keep and win at the same time lose nothing" {
  set_time_limit(120s)
  one = open_quick_tab(link_to("One", circle()))
  other = open_quick_tab(link_to("Other", usual_excuse()))
  one.click("Keep")
  other.click("Keep")
  press_arrows(one, [4, 1, 2, 2])
  press_arrows(other, [1, 2, 2])
  one.press("2")
  for tab in [one, other] {
    tab.reload()
    expect my_puzzles(tab) == ["One | Best 5, par 5 | A+", "Other | Best 3, par 3 | A+"]
  }
}

test "the switches are part of a kept puzzle and its link, and a tile that was given up isn't" {
  set_time_limit(180s)
  tab = open_quick_tab("/")
  check_draft(tab, "The usual excuse", usual_excuse())
  tab.click("Keep")
  tab.click("Play")
  win(tab, [1, 2, 2])
  tab.click("Back to the maker")
  tab.click(switch_of(2))
  expect run_check(tab) == "Par is 3."
  tab.click("Keep")
  both: List<Text> = ["The usual excuse | Best 3, par 3 | A+", "The usual excuse | Par 3"]
  expect my_puzzles(tab).sorted() == both
  link = copy_link(tab)

  friend = open_quick_tab(link, browser: "friend")
  expect friend.is_visible("Sock is inside the vacuum")
  expect drawn_tiles(friend) == "homework b2, dog d1, vacuum a3, sock a3"
  open_maker(friend)
  friend.click(switch_of(2))
  replace_draft(friend)
  expect switched_on(friend) == [2]

  place(tab, "sock", "c3")
  tab.click(switch_of(2))
  expect run_check(tab) == "Par is 3." and copy_link(tab) == link
  tab.click("Keep")
  tab.reload()
  expect my_puzzles(tab).sorted() == both
  tab.click("Levels")
  tab.click(css(".kept:not(:has(.mark)) strong"))
  wait(1s)
  expect tab.is_visible("Sock is inside the vacuum")
}
