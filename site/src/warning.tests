import test_tabs { BrowserTab, css, open_tab, wait }

import ./helpers { choose_level, my_puzzles, open_maker, open_slow_tab, place, run_check, win }

with test_tabs

const said_kept = "It's kept under My puzzles."

// This counts Stet's own notices too.
fn warnings(tab: BrowserTab) -> Int {
  shown = tab.texts(css("#notices, .toast")).join("")
  shown.split_text("couldn't be saved").list().size - 1
}

fn dismiss(tab: BrowserTab) {
  tab.click(css("#notices button, .toast[data-kind=error] [aria-label=Dismiss]"))
  expect warnings(tab) == 0
}

test "each win that can't be saved warns afresh, and warnings don't pile up" {
  set_time_limit(120s)
  tab = open_slow_tab("/")
  tab.set_storage_full(true)
  win(tab, [1, 2, 2])
  expect warnings(tab) == 1
  dismiss(tab)
  choose_level(tab, "Doggy bag")
  for number in [3, 3, 3, 1, 3] { tab.press("{number}") }
  wait(2s)
  expect warnings(tab) == 1
  dismiss(tab)
  tab.click("Try again")
  win(tab, [3, 1, 2, 2])
  expect warnings(tab) == 1
  choose_level(tab, "Moving target")
  win(tab, [1, 3, 2, 2])
  wait(1m)
  expect warnings(tab) == 1
}

test "each Keep that can't be saved warns afresh, until there's room" {
  set_time_limit(120s)
  tab = open_slow_tab("/")
  open_maker(tab)
  expect run_check(tab) == "Par is 3."
  tab.set_storage_full(true)
  tab.click("Keep")
  expect warnings(tab) == 1
  dismiss(tab)
  place(tab, "homework", "b3")
  expect run_check(tab) == "Par is 4."
  if warnings(tab) > 0 { dismiss(tab) }
  tab.click("Keep")
  expect warnings(tab) == 1 and not tab.is_visible(said_kept)
  tab.set_storage_full(false)
  tab.click("Keep")
  expect warnings(tab) == 0 and tab.is_visible(said_kept)
  tab.reload()
  expect my_puzzles(tab).has("The usual excuse | Par 4")
}
