import test_tabs { css, open_tab, wait }

import ./helpers {
  choose_level, hand_in, heading, open_maker, open_quick_tab, reverse_arrows, tally,
}

with test_tabs

test "a win at par gets an A+, an excuse to copy, and the next day's homework" {
  tab = open_quick_tab("/")
  hand_in(tab, [1, 2, 2])
  expect tab.texts(css(".grade")) == ["A+"] and tab.is_visible("3 reversals, and par is 3.")
  tab.click("Copy excuse")
  expect tab.copied()
    == "Dear Ms. Okafor,\n\nI can explain. My homework ate the dog. Then the vacuum ate the sock. "
      + "Anyway, here it is. P.S. It still contains the dog."
  tab.click("Next")
  expect heading(tab) == "Week 1, Tuesday Moving target" and tally(tab) == "0 reversals"
  expect tab.is_disabled("Undo") and not tab.is_visible("Handed in!")
}

test "Try again goes back to the start" {
  tab = open_quick_tab("/")
  hand_in(tab, [1, 2, 2])
  expect tab.is_visible("Handed in!")
  tab.click("Try again")
  expect tally(tab) == "0 reversals" and not tab.is_visible("Handed in!")
}

test "with the verdict closed, there's still a way to go on" {
  tab = open_quick_tab("/")
  hand_in(tab, [1, 2, 2])
  tab.press("escape")
  tab.click("Go on")
  expect heading(tab) == "Week 1, Tuesday Moving target"
}

test "no verdict arrives for a win that the player has already left" {
  tab = open_tab("/")
  reverse_arrows(tab, [1, 2, 2])
  if each(true, false) { tab.click("Undo") } else { choose_level(tab, "Doggy bag") }
  wait(5s)
  expect not tab.is_visible("Handed in!")
}

test "a win that's one over par gets an A" {
  tab = open_tab("/")
  choose_level(tab, "Moving target")
  reverse_arrows(tab, [3, 1, 2, 2, 2])
  wait(1s)
  expect tab.texts(css(".grade")) == ["A"] and tab.is_visible("5 reversals, and par is 4.")
}

test "two to four over par is a B and more is a C, and the report card has the best" {
  set_time_limit(120s)
  tab = open_quick_tab("/")
  choose_level(tab, "Doggy bag")
  wins: List<(List<Int>, Text, Text)> = [
    ([2, 1, 1, 1, 1, 2, 3, 1, 2], "C", "It arrived. See me after class."),
    ([2, 1, 1, 2, 2, 3, 2, 1], "B", "A solid effort, if a little chewed."),
    ([2, 2, 2, 3, 2, 1], "B", "A solid effort, if a little chewed."),
  ]
  for (numbers, grade, remark) in wins {
    hand_in(tab, numbers)
    expect tab.texts(css(".grade")) == [grade] and tab.is_visible(remark)
    tab.click("Try again")
  }

  tab.click("Levels")
  expect tab.texts(css(".result")) == ["Best 6, par 4"] and tab.texts(css(".mark")) == ["B"]
  expect tab.is_visible("1 of 15 handed in, 0 at par")
}

test "a verdict doesn't come up over the maker" {
  tab = open_tab("/")
  reverse_arrows(tab, [1, 2, 2])
  open_maker(tab)
  wait(2s)
  expect not tab.is_visible("Handed in!")
}
