import test_tabs { open_tab, wait }

import ./helpers { tally }

with test_tabs

test "the game can be played from the keyboard" {
  tab = open_tab("/")
  for (key, count) in [("1", 1), ("3", 1), ("2", 2), ("z", 1), ("y", 2), ("r", 0), ("z", 2)] {
    tab.press(key)
    expect tally(tab) == count.with_noun("reversal", "reversals")
  }

  tab.press("h")
  wait(1s)
  expect tab.is_visible("Try arrow 2. You can finish in 1 reversal.")
}

test "keys do nothing behind a dialog" {
  tab = open_tab("/")
  tab.click("Rules")
  tab.press("1")
  tab.click("Close")
  expect tally(tab) == "0 reversals"
}
