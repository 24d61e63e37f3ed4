import test_tabs { css, open_tab, wait }

import ./examples { circle }
import ./helpers { check_draft, choose_level, follow_hints, heading, reverse_arrows }
import ./term { term }

with test_tabs

const dead_end = "The homework can't reach the door from here. Undo, or start over."

test "following the hints wins each level at par" {
  set_time_limit(180s)
  tab = open_tab("/")
  tab.set_frame_rate(4)
  choose_level(tab, term[each(0..term.size)].title)
  follow_hints(tab)
  expect tab.texts(css(".grade")) == ["A+"]
}

test "a hint has to be asked for, and lasts for one move" {
  tab = open_tab("/")
  wait(1s)
  expect tab.count(css(".suggested")) == 0
  tab.click("Hint")
  wait(1s)
  expect tab.is_visible("Try arrow 1. You can finish in 3 reversals.")
  reverse_arrows(tab, [1])
  expect tab.count(css(".suggested")) == 0 and tab.is_visible("Pick an arrow to turn it around.")
}

test "a hint that's still being worked out is dropped if the player moves on" {
  tab = open_tab("/")
  choose_level(tab, "The final exam")
  tab.click("Hint")
  expect tab.is_visible("Thinking…")
  choose_level(tab, "Doggy bag")
  wait(5s)
  expect tab.count(css(".suggested")) == 0 and not tab.is_visible("Thinking…")
}

test "a dead end is pointed out without asking, until it's undone" {
  tab = open_tab("/")
  reverse_arrows(tab, [2])
  expect tab.is_visible(dead_end)
  tab.click("Undo")
  expect not tab.is_visible(dead_end)
}

test "a hint that runs out of patience says so, and doesn't call it a dead end" {
  set_time_limit(300s)
  tab = open_tab("/")
  choose_level(tab, "The final exam")
  reverse_arrows(tab, [2, 3, 3])
  expect tab.is_visible("Pick an arrow to turn it around.")
  tab.click("Hint")
  wait(2s)
  expect tab.is_visible("I can't find a way from here. Undo a few moves, and ask again.")
  expect tab.count(css(".suggested")) == 0
  tab.click("Undo")
  expect tab.is_visible("Pick an arrow to turn it around.")
}

test "a dead end that's too large to spot unasked is found by a hint" {
  set_time_limit(120s)
  tab = open_tab("/")
  choose_level(tab, "Pass the parcel")
  reverse_arrows(tab, [2, 1])
  expect not tab.is_visible(dead_end)
  tab.click("Hint")
  wait(2s)
  expect tab.is_visible(dead_end) and tab.count(css(".suggested")) == 0
}

test "hints win a homemade puzzle at par, and a level with its title is left alone" {
  set_time_limit(120s)
  tab = open_tab("/")
  check_draft(tab, "The final exam", circle())
  tab.click("Play")
  follow_hints(tab)
  expect tab.is_visible("5 reversals, and par is 5.")
  tab.click("Next")
  expect tab.is_visible("0 of 15 handed in, 0 at par")
  expect tab.count(css(".assignment[aria-current=true]")) == 0
  tab.click("Close")
  choose_level(tab, "The final exam")
  expect heading(tab) == "Week 3, Friday The final exam" and tab.is_visible("Par is 9")
}
