import test_tabs { css, open_tab, wait }

import ./helpers { drawn_on, is_drawn_swallowed, reverse_arrows, tally }

with test_tabs

test "a click reverses one arrow, and everything takes a step" {
  tab = open_tab("/")
  tab.click("Reverse: Dog eats Homework")
  wait(1s)
  expect tab.is_visible("Reverse: Homework eats Dog")
    and tab.is_visible("Reverse: Vacuum eats Sock")
  expect ["homework", "dog", "vacuum", "sock"].map(thing => drawn_on(tab, thing))
    == ["b1", "d1", "b3", "d3"]
  expect tally(tab) == "1 reversal" and tab.is_visible("Par is 3")
}

test "an arrow's head is drawn at the meal, before and after it's reversed" {
  tab = open_tab("/")
  head = css(".arrow[aria-label*=Dog] .head")
  pivot = css(".arrow[aria-label*=Dog] .pivot")
  expect tab.bounding_box(css(".seat[data-thing=homework]")).x
    < tab.bounding_box(head).x
    < tab.bounding_box(pivot).x
  reverse_arrows(tab, [1])
  expect tab.bounding_box(pivot).x
    < tab.bounding_box(head).x
    < tab.bounding_box(css(".seat[data-thing=dog]")).x
}

test "a swallowed thing is drawn in its eater, until the arrow turns back" {
  tab = open_tab("/")
  reverse_arrows(tab, [2, 2, 2])
  expect is_drawn_swallowed(tab, "homework") and not is_drawn_swallowed(tab, "dog")
  expect drawn_on(tab, "dog") == "b2" and drawn_on(tab, "homework") == "b2"
  reverse_arrows(tab, [1])
  expect is_drawn_swallowed(tab, "dog") and not is_drawn_swallowed(tab, "homework")
}

test "moves can be undone and redone, and so can starting over" {
  tab = open_tab("/")
  expect tab.is_disabled("Undo") and tab.is_disabled("Redo") and tab.is_disabled("Start over")
  reverse_arrows(tab, [1, 2])
  for (button, count, tile) in [
    ("Undo", "1 reversal", "b1"),
    ("Redo", "2 reversals", "c1"),
    ("Start over", "0 reversals", "b2"),
    ("Undo", "2 reversals", "c1"),
  ] {
    tab.click(button)
    wait(1s)
    expect tally(tab) == count and drawn_on(tab, "homework") == tile
  }
}

test "nothing moves once the homework is handed in" {
  tab = open_tab("/")
  reverse_arrows(tab, [1, 2, 2, 1])
  expect tally(tab) == "3 reversals" and drawn_on(tab, "homework") == "d1"
}

test "Enter and Space reverse the arrow that has the focus" {
  tab = open_tab("/")
  tab.press_in("Reverse: Dog eats Homework", "enter")
  tab.press("space")
  expect tally(tab) == "2 reversals" and tab.is_focused("Reverse: Dog eats Homework")
}
