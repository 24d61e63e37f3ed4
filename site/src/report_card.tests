import test_tabs { css, open_tab, wait }

import ./helpers { choose_level, drawn_on, heading, open_maker, reverse_arrows, run_check, tally }

with test_tabs

test "the report card keeps the best result, through a worse one and a reload" {
  set_time_limit(120s)
  tab = open_tab("/")
  (slow, quick) = ([3, 1, 2, 2, 2], [1, 3, 2, 2])
  for (numbers, result, mark, at_par) in [
    (slow[..], "Best 5, par 4", "A", 0),
    (quick[..], "Best 4, par 4", "A+", 1),
    (slow[..], "Best 4, par 4", "A+", 1),
  ] {
    choose_level(tab, "Moving target")
    reverse_arrows(tab, numbers)
    tab.reload()
    tab.click("Levels")
    expect tab.texts(css(".result")) == [result] and tab.texts(css(".mark")) == [mark]
    expect tab.is_visible("1 of 15 handed in, {at_par} at par")
    tab.click("Close")
  }
}

test "the page opens at the first level that isn't handed in" {
  tab = open_tab("/")
  reverse_arrows(tab, [1, 2, 2])
  tab.reload()
  expect heading(tab) == "Week 1, Tuesday Moving target"
}

test "wins in two tabs are both kept" {
  set_time_limit(120s)
  (one, other) = (open_tab("/"), open_tab("/"))
  choose_level(other, "Doggy bag")
  reverse_arrows(one, [1, 2])
  reverse_arrows(other, [3, 1, 2, 2])
  reverse_arrows(one, [2])
  one.reload()
  one.click("Levels")
  expect one.is_visible("2 of 15 handed in, 2 at par")
}

test "marks that can't be read count as none" {
  tab = open_tab("/")
  tab.store(:local, "marks", `{"best": {"The usual excuse": -4}}`)
  tab.reload()
  expect heading(tab) == "Week 1, Monday The usual excuse"
}

test "a level that's picked in the middle of a move starts cleanly" {
  tab = open_tab("/")
  tab.click("Reverse: Dog eats Homework")
  choose_level(tab, "The final exam")
  expect heading(tab) == "Week 3, Friday The final exam"
  expect tab.count(css(".actor")) == 6 and drawn_on(tab, "homework") == "c3"
  wait(1s)
  expect drawn_on(tab, "homework") == "c3"
}

test "after the last day comes the report card" {
  set_time_limit(120s)
  tab = open_tab("/")
  choose_level(tab, "The final exam")
  reverse_arrows(tab, [3, 5, 2, 2, 4, 5, 1, 1, 1])
  wait(1s)
  tab.click("Next")
  expect tab.is_visible("1 of 15 handed in, 1 at par")
}

test "picking the level that's being played loses no moves" {
  set_time_limit(120s)
  tab = open_tab("/")
  reverse_arrows(tab, [1, 2])
  choose_level(tab, "The usual excuse")
  expect tally(tab) == "0 reversals" and tab.is_enabled("Undo")
  tab.click("Undo")
  expect tally(tab) == "2 reversals"
}

test "on a phone, the report card opens with the quiz and the maker in view" {
  set_time_limit(120s)
  tab = open_tab("/")
  (width, height) = each((360, 740), (740, 360))
  tab.resize(width, height)

  // Keeping a puzzle leaves a notice at the foot of the screen, which mustn't cover them.
  open_maker(tab)
  expect run_check(tab) == "Par is 3."
  tab.click("Keep")
  tab.click("Levels")
  wait(1s)
  card = tab.bounding_box(css(".report"))
  expect card.y >= 0.0 and card.y + card.height <= F64(height)
  for button in ["Make a puzzle", "Take a pop quiz"] {
    box = tab.bounding_box(button)
    expect box.y >= card.y and box.y + box.height <= card.y + card.height
    expect box.x >= 0.0 and box.x + box.width <= F64(width)
    expect not box.overlaps(tab.bounding_box(css(".toast")))
  }

  // They don't keep the last level out of reach.
  expect not tab.overflows_horizontally(css(".report"))
  tab.click(css(".assignment strong", text: "The final exam"))
  expect heading(tab) == "Week 3, Friday The final exam"
}
