import random
import test_tabs { BrowserTab, css, open_tab, wait }

import ./helpers { choose_level, drawn_on, is_drawn_swallowed, reverse_arrows, tally }

with test_tabs

test "a step takes a moment, unless motion is turned down" {
  is_reduced = each(false, true)
  tab = open_tab("/")
  tab.set_reduced_motion(is_reduced)
  tab.click("Reverse: Dog eats Homework")
  expect drawn_on(tab, "homework") == if is_reduced { "b1" } else { "b2" }
  wait(1s)
  expect drawn_on(tab, "homework") == "b1"
}

test "moves and undos that interrupt each other all count, and end in the right place" {
  tab = open_tab("/")
  for control in ["Reverse: Dog eats Homework", "Reverse: Vacuum eats Sock", "Undo", "Redo"] {
    tab.click(control)
    wait(50ms)
  }

  wait(1s)
  expect tally(tab) == "2 reversals"
  expect drawn_on(tab, "homework") == "c1" and drawn_on(tab, "sock") == "c3"
}

test "popping out and swallowing are each announced, briefly" {
  tab = open_tab("/")
  reverse_arrows(tab, [2, 2, 2, 1])
  expect tab.count(css(".burst.pop")) == 1 and tab.count(css(".burst.gulp")) == 1
  wait(1s)
  expect tab.count(css(".burst")) == 0
}

test "a move is shown in its three parts: popping out, stepping, and then swallowing" {
  set_time_limit(120s)
  tab = open_tab("/")
  choose_level(tab, "Doggy bag")
  reverse_arrows(tab, [2, 2])
  expect is_drawn_swallowed(tab, "homework")

  // The homework pops out on d3, the vacuum steps toward the dog, and the homework bites back.
  var seen: List<Text> = []
  tab.click("Reverse: Dog eats Homework")
  for _ in 0..12 {
    now = ["homework", "dog", "vacuum"]
      .map(thing => if is_drawn_swallowed(tab, thing) { "inside" } else { drawn_on(tab, thing) })
      .join(" ")
    if seen.last() != now { seen.push(now) }
    wait(75ms)
  }

  expect seen == ["d3 d3 b1", "d3 d3 c1", "d3 inside c1"]
}

// A word's animation plays once, when it's added to the page, and ends with it faded out. Tests
// don't run CSS animations, so this pins the old word with the pointer to see if it's replaced.
fn is_word_replaced(tab: BrowserTab, word: Str, key: Str) -> Bool {
  tab.hover(css(word))
  tab.pointer_down()
  expect tab.count(css("{word}:active")) == 1
  tab.press(key)
  is_replaced = tab.count(css("{word}:active")) == 0
  tab.pointer_up()
  is_replaced
}

test "a second pop on the same tile is announced too" {
  tab = open_tab("/")
  reverse_arrows(tab, [2, 2, 2, 1])
  expect is_word_replaced(tab, ".burst.pop", "1") and tab.count(css(".burst.pop")) == 1
}

test "however quickly the moves come, no word is left over from the one before" {
  set_time_limit(120s)
  var rng = random.new(each(0..3))
  tab = open_tab("/")
  tab.set_frame_rate(10)
  reverse_arrows(tab, [2, 2, 2])
  for _ in 0..20 {
    key = ["1", "2"][rng.below(2)]
    word = [".burst.pop", ".burst.gulp"][rng.below(2)]
    if tab.count(css(word)) == 1 { expect is_word_replaced(tab, word, key) } else { tab.press(key) }
    wait(100ms * rng.below(12))
  }
}
