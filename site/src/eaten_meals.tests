// Whole games whose meals start already eaten, from the maker's switch to the teacher's verdict.
import test_tabs { css, open_tab, wait }

import ./helpers {
  add_arrow, drawn_on, finding, hand_in, in_tray, is_drawn_swallowed, open_maker, place,
  reverse_arrows, run_check, story, switch_of, tally, usable_buttons,
}

with test_tabs

test "homework that starts inside the dog on the mat isn't handed in until it's out" {
  set_time_limit(120s)
  tab = open_tab("/")
  open_maker(tab)
  tab.click(switch_of(1))
  expect run_check(tab) == "Par is 1."
  tab.click("Play")
  wait(2s)
  expect tally(tab) == "0 reversals" and not tab.is_visible("Handed in!")
  expect tab.is_visible("Homework is inside the dog")
  expect story(tab) == "I can explain. The dog ate my homework."
  reverse_arrows(tab, [1])
  wait(1s)
  expect tab.is_visible("Handed in!") and tab.has_text(css("dialog .story"), "only slightly damp")
  tab.click(css("dialog button", text: "Back to the maker"))
  place(tab, "dog", "b2")
  expect drawn_on(tab, "homework") == "b2" and is_drawn_swallowed(tab, "homework")
  expect run_check(tab) == "This puzzle can't be won."
}

test "a meal inside a meal pops out by itself, and starting over puts it back" {
  set_time_limit(120s)
  tab = open_tab("/")
  open_maker(tab)
  add_arrow(tab, "Dog", "Vacuum")
  for number in [3, 2] { tab.click(switch_of(number)) }
  expect in_tray(tab, "sock") == "inside the vacuum" and in_tray(tab, "vacuum") == "inside the dog"
  expect run_check(tab) == "Par is 3."
  tab.click("Play")
  expect story(tab) == "I can explain. The vacuum ate the sock. Then the dog ate the vacuum."
  reverse_arrows(tab, [1, 2])
  expect drawn_on(tab, "homework") == "c1" and drawn_on(tab, "sock") == "d1"
  expect not is_drawn_swallowed(tab, "sock") and tab.is_visible("Vacuum is inside the dog")
  tab.click("Start over")
  expect tab.is_visible("Sock is inside the vacuum")
  reverse_arrows(tab, [1, 2, 2])
  wait(1s)
  expect tab.is_visible("3 reversals, and par is 3.")
}

test "a meal is carried onto a puddle, and once it's switched off there's no checking" {
  set_time_limit(180s)
  tab = open_tab("/")
  open_maker(tab)
  add_arrow(tab, "Dog", "Vacuum")
  tab.click(switch_of(3))
  tab.click("Flooded house")
  place(tab, "sock", "e1")
  place(tab, "dog", "d3")
  expect run_check(tab) == "Par is 9."
  tab.click("Play")
  reverse_arrows(tab, [3])
  expect drawn_on(tab, "vacuum") == "d3" and not is_drawn_swallowed(tab, "vacuum")
  expect drawn_on(tab, "dog") == "c3"
  hand_in(tab, [3, 3, 2, 2, 3, 2, 2, 1])
  expect tab.is_visible("9 reversals, and par is 9.")
  tab.click(css("dialog button", text: "Back to the maker"))
  expect finding(tab) == "Par is 9."
  tab.click(switch_of(3))
  expect finding(tab) == "Place everything, and then check." and usable_buttons(tab).is_empty()
  expect in_tray(tab, "vacuum") == "waiting" and tab.is_disabled("Check")
  place(tab, "vacuum", "a3")
  expect tab.is_enabled("Check")
}
