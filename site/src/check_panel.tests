import test_tabs { css, open_tab, wait }

import ./examples { circle, full_house }
import ./helpers {
  add_arrow, drawn_tiles, finding, heading, make_puzzle, open_draft, open_maker, pick_up, place,
  replace_draft, reverse_arrows, run_check, switch_of, usable_buttons,
}

with test_tabs

const unchecked = "Not checked yet."

test "Check gives the par, and a puzzle that can't be won can't be used" {
  set_time_limit(120s)
  tab = open_tab("/")
  open_maker(tab)
  expect usable_buttons(tab).is_empty()
  expect run_check(tab) == "Par is 3." and usable_buttons(tab) == ["Play", "Keep", "Copy link"]
  place(tab, "homework", "b3")
  expect finding(tab) == unchecked and usable_buttons(tab).is_empty()
  expect run_check(tab) == "Par is 4."
  tab.click("Play")
  reverse_arrows(tab, [1, 2, 2, 2])
  wait(1s)
  expect tab.texts(css(".grade")) == ["A+"] and tab.stored(:local, "marks") is none
  tab.click(css("dialog button", text: "Back to the maker"))
  tab.click("Undo")
  expect finding(tab) == unchecked
  place(tab, "dog", "e2")
  expect run_check(tab) == "This puzzle can't be won." and usable_buttons(tab).is_empty()
}

test "the finding outlasts a new title and a refusal, and no other edit" {
  set_time_limit(120s)
  tab = open_tab("/")
  open_draft(tab, "Circle", circle())
  expect run_check(tab) == "Par is 5."
  tab.type("Title", "Round")
  tab.click("Undo")
  place(tab, "sock", "a1")
  expect finding(tab) == "Par is 5."
  match each(0..7) {
    0 => tab.click("Bungalow")
    1 => add_arrow(tab, "Sock", "Homework")
    2 => tab.click("Turn arrow 3")
    3 => tab.click("Remove arrow 4")
    4 => replace_draft(tab)
    5 => tab.click(switch_of(1))
    else => open_draft(tab, "From another tab", full_house())
  }

  expect not finding(tab).starts_with("Par") and usable_buttons(tab).is_empty()
}

test "a circle is played as a level is, and can't be checked while a thing is waiting" {
  set_time_limit(120s)
  tab = open_tab("/")
  make_puzzle(tab, circle())
  expect run_check(tab) == "Par is 5."
  tab.click("Play")
  expect heading(tab) == "Homemade The usual excuse" and tab.is_visible("Par is 5")
  reverse_arrows(tab, [1])
  expect drawn_tiles(tab) == "homework b2, dog c1, vacuum c1, sock c1"
  expect tab.is_visible("Vacuum is inside the dog") and tab.is_visible("Dog is inside the sock")
  tab.click("Undo")
  tab.click("Back to the maker")
  tab.click("Flooded house")
  expect drawn_tiles(tab) == "homework a2, dog b1, sock d1" and tab.is_disabled("Check")
  place(tab, "vacuum", "b2")
  expect tab.is_enabled("Check")
}

test "an edit stops a check, and no finding comes later" {
  set_time_limit(120s)
  tab = open_tab("/")
  open_draft(tab, "Too big", full_house(homework: "f4"))
  tab.click("Check")
  wait(5ms)
  pick_up(tab, "homework")
  expect finding(tab) == "Checking…"
  place(tab, "homework", "e3")
  expect finding(tab) == unchecked
  wait(1m)
  expect finding(tab) == unchecked and usable_buttons(tab).is_empty()
  expect run_check(tab) == "Par is 6."
}

test "a puzzle that's too big to check isn't called unwinnable, and can't be used" {
  set_time_limit(300s)
  tab = open_tab("/")
  open_draft(tab, "Too big", full_house(homework: "f4"))
  expect run_check(tab) == "This puzzle is too big to check." and usable_buttons(tab).is_empty()
}
