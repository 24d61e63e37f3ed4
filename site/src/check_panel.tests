import test_tabs { css, open_blank_tab, open_tab, wait }

import ./examples { circle, full_house }
import ./helpers {
  add_arrow, check_draft, choose_level, drawn_on, drawn_tiles, finding, follow_hints, hand_in,
  heading, in_tray, is_drawn_swallowed, make_puzzle, open_draft, open_maker, pick_up, place,
  replace_draft, reverse_arrows, run_check, story, switch_of, tally, usable_buttons,
}

with test_tabs

const unchecked = "Not checked yet."

test "Check gives the par, and a puzzle that can't be won can't be used" {
  set_time_limit(120s)
  tab = open_tab("/")
  open_maker(tab)
  expect usable_buttons(tab).is_empty()
  expect run_check(tab) == "Par is 3." and usable_buttons(tab) == ["Play", "Keep", "Copy link"]
  place(tab, "homework", "b3")
  expect finding(tab) == unchecked and usable_buttons(tab).is_empty()
  expect run_check(tab) == "Par is 4."
  tab.click("Play")
  reverse_arrows(tab, [1, 2, 2, 2])
  wait(1s)
  expect tab.texts(css(".grade")) == ["A+"] and tab.stored(:local, "marks") is none
  tab.click(css("dialog button", text: "Back to the maker"))
  tab.click("Undo")
  expect finding(tab) == unchecked
  place(tab, "dog", "e2")
  expect run_check(tab) == "This puzzle can't be won." and usable_buttons(tab).is_empty()
}

test "the verdict outlasts a new title and a refusal, and no other edit" {
  set_time_limit(120s)
  tab = open_tab("/")
  open_draft(tab, "Circle", circle())
  expect run_check(tab) == "Par is 5."
  tab.type("Title", "Round")
  tab.click("Undo")
  place(tab, "sock", "a1")
  expect finding(tab) == "Par is 5."
  match each(0..7) {
    0 => tab.click("Bungalow")
    1 => add_arrow(tab, "Sock", "Homework")
    2 => tab.click("Turn arrow 3")
    3 => tab.click("Remove arrow 4")
    4 => replace_draft(tab)
    5 => tab.click(switch_of(1))
    else => open_draft(tab, "From another tab", full_house())
  }

  expect not finding(tab).starts_with("Par") and usable_buttons(tab).is_empty()
}

test "a circle is played as a level is, and can't be checked while a thing is waiting" {
  set_time_limit(120s)
  tab = open_tab("/")
  make_puzzle(tab, circle())
  expect run_check(tab) == "Par is 5."
  tab.click("Play")
  expect heading(tab) == "Homemade The usual excuse" and tab.is_visible("Par is 5")
  reverse_arrows(tab, [1])
  expect drawn_tiles(tab) == "homework b2, dog c1, vacuum c1, sock c1"
  expect tab.is_visible("Vacuum is inside the dog") and tab.is_visible("Dog is inside the sock")
  tab.click("Undo")
  tab.click("Back to the maker")
  tab.click("Flooded house")
  expect drawn_tiles(tab) == "homework a2, dog b1, sock d1" and tab.is_disabled("Check")
  place(tab, "vacuum", "b2")
  expect tab.is_enabled("Check")
}

test "hints win a homemade puzzle at par, and a level with its title is left alone" {
  set_time_limit(120s)
  tab = open_tab("/")
  check_draft(tab, "The final exam", circle())
  tab.click("Play")
  follow_hints(tab)
  expect tab.is_visible("5 reversals, and par is 5.")
  tab.click("Next")
  expect tab.is_visible("0 of 15 handed in, 0 at par")
  expect tab.count(css(".assignment[aria-current=true]")) == 0
  tab.click("Close")
  choose_level(tab, "The final exam")
  expect heading(tab) == "Week 3, Friday The final exam" and tab.is_visible("Par is 9")
}

test "on a phone, each of nine arrows can be read and tapped" {
  set_time_limit(180s)
  tab = open_blank_tab()
  tab.add_touch_screen()
  tab.resize(360, 740)
  tab.visit("/")
  tab.set_frame_rate(4)
  check_draft(tab, "W".repeat(40), full_house())
  tab.click("Play")
  expect tab.is_visible("Par is 6") and not tab.overflows_horizontally(css("html"))
  targets = tab.bounding_boxes(css(".arrow .target"))
  expect targets.size == 9 and targets.all(box => box.width >= 40.0 and box.height >= 38.0)
  expect targets.all(box => targets.count(other => other.overlaps(box)) == 1)
  expect tab.bounding_boxes(css(".numeral")).all(box => box.height >= 14.0)
  for number in 1..=9 {
    arrow = css(".arrow[data-number='{number}']")
    before = tab.attribute(arrow, "aria-label")
    tab.tap(arrow)
    expect tab.attribute(arrow, "aria-label") != before and tally(tab) == "1 reversal"
    tab.tap("Undo")
  }

  for number in [1, 2, 2, 5, 2, 2] { tab.tap(css(".arrow[data-number='{number}']")) }
  wait(2s)
  expect tab.texts(css(".grade")) == ["A+"]
}

test "an edit stops a check, and no verdict comes later" {
  set_time_limit(120s)
  tab = open_tab("/")
  open_draft(tab, "Too big", full_house(homework: "f4"))
  tab.click("Check")
  wait(5ms)
  pick_up(tab, "homework")
  expect finding(tab) == "Checking…"
  place(tab, "homework", "e3")
  expect finding(tab) == unchecked
  wait(1m)
  expect finding(tab) == unchecked and usable_buttons(tab).is_empty()
  expect run_check(tab) == "Par is 6."
}

test "a puzzle that's too big to check isn't called unwinnable, and can't be used" {
  set_time_limit(300s)
  tab = open_tab("/")
  open_draft(tab, "Too big", full_house(homework: "f4"))
  expect run_check(tab) == "This puzzle is too big to check." and usable_buttons(tab).is_empty()
}

test "homework that starts inside the dog on the mat isn't handed in until it's out" {
  set_time_limit(120s)
  tab = open_tab("/")
  open_maker(tab)
  tab.click(switch_of(1))
  expect run_check(tab) == "Par is 1."
  tab.click("Play")
  wait(2s)
  expect tally(tab) == "0 reversals" and not tab.is_visible("Handed in!")
  expect tab.is_visible("Homework is inside the dog")
  expect story(tab) == "I can explain. The dog ate my homework."
  reverse_arrows(tab, [1])
  wait(1s)
  expect tab.is_visible("Handed in!") and tab.has_text(css("dialog .story"), "only slightly damp")
  tab.click(css("dialog button", text: "Back to the maker"))
  place(tab, "dog", "b2")
  expect drawn_on(tab, "homework") == "b2" and is_drawn_swallowed(tab, "homework")
  expect run_check(tab) == "This puzzle can't be won."
}

test "a meal inside a meal pops out by itself, and starting over puts it back" {
  set_time_limit(120s)
  tab = open_tab("/")
  open_maker(tab)
  add_arrow(tab, "Dog", "Vacuum")
  for number in [3, 2] { tab.click(switch_of(number)) }
  expect in_tray(tab, "sock") == "inside the vacuum" and in_tray(tab, "vacuum") == "inside the dog"
  expect run_check(tab) == "Par is 3."
  tab.click("Play")
  expect story(tab) == "I can explain. The vacuum ate the sock. Then the dog ate the vacuum."
  reverse_arrows(tab, [1, 2])
  expect drawn_on(tab, "homework") == "c1" and drawn_on(tab, "sock") == "d1"
  expect not is_drawn_swallowed(tab, "sock") and tab.is_visible("Vacuum is inside the dog")
  tab.click("Start over")
  expect tab.is_visible("Sock is inside the vacuum")
  reverse_arrows(tab, [1, 2, 2])
  wait(1s)
  expect tab.is_visible("3 reversals, and par is 3.")
}

test "a meal is carried onto a puddle, and once it's switched off there's no checking" {
  set_time_limit(180s)
  tab = open_tab("/")
  open_maker(tab)
  add_arrow(tab, "Dog", "Vacuum")
  tab.click(switch_of(3))
  tab.click("Flooded house")
  place(tab, "sock", "e1")
  place(tab, "dog", "d3")
  expect run_check(tab) == "Par is 9."
  tab.click("Play")
  reverse_arrows(tab, [3])
  expect drawn_on(tab, "vacuum") == "d3" and not is_drawn_swallowed(tab, "vacuum")
  expect drawn_on(tab, "dog") == "c3"
  hand_in(tab, [3, 3, 2, 2, 3, 2, 2, 1])
  expect tab.is_visible("9 reversals, and par is 9.")
  tab.click(css("dialog button", text: "Back to the maker"))
  expect finding(tab) == "Par is 9."
  tab.click(switch_of(3))
  expect finding(tab) == "Place everything, and then check." and usable_buttons(tab).is_empty()
  expect in_tray(tab, "vacuum") == "waiting" and tab.is_disabled("Check")
  place(tab, "vacuum", "a3")
  expect tab.is_enabled("Check")
}
