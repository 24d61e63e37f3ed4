import test_tabs { css, open_blank_tab, open_tab, wait }

import ./examples { full_house }
import ./helpers { check_draft, reverse_arrows, tally }

with test_tabs

test "an arrow's head is drawn at the meal, before and after it's reversed" {
  tab = open_tab("/")
  head = css(".arrow[aria-label*=Dog] .head")
  pivot = css(".arrow[aria-label*=Dog] .pivot")
  expect tab.bounding_box(css(".seat[data-thing=homework]")).x
    < tab.bounding_box(head).x
    < tab.bounding_box(pivot).x
  reverse_arrows(tab, [1])
  expect tab.bounding_box(pivot).x
    < tab.bounding_box(head).x
    < tab.bounding_box(css(".seat[data-thing=dog]")).x
}

test "Enter and Space reverse the arrow that has the focus" {
  tab = open_tab("/")
  tab.press_in("Reverse: Dog eats Homework", "enter")
  tab.press("space")
  expect tally(tab) == "2 reversals" and tab.is_focused("Reverse: Dog eats Homework")
}

test "the chalkboard says what a move would lead to" {
  tab = open_tab("/")
  tab.focus("Reverse: Dog eats Homework")
  expect tab.is_visible("Nothing gets eaten on this move.")
  reverse_arrows(tab, [2, 2, 2])
  tab.hover("Reverse: Dog eats Homework")
  expect tab.is_visible("The homework will pop out. The homework will eat the dog.")
}

test "on a phone, each of nine arrows can be read and tapped" {
  set_time_limit(180s)
  tab = open_blank_tab()
  tab.add_touch_screen()
  tab.resize(360, 740)
  tab.visit("/")
  tab.set_frame_rate(4)
  check_draft(tab, "W".repeat(40), full_house())
  tab.click("Play")
  expect tab.is_visible("Par is 6") and not tab.overflows_horizontally(css("html"))
  targets = tab.bounding_boxes(css(".arrow .target"))
  expect targets.size == 9 and targets.all(box => box.width >= 40.0 and box.height >= 38.0)
  expect targets.all(box => targets.count(other => other.overlaps(box)) == 1)
  expect tab.bounding_boxes(css(".numeral")).all(box => box.height >= 14.0)
  for number in 1..=9 {
    arrow = css(".arrow[data-number='{number}']")
    before = tab.attribute(arrow, "aria-label")
    tab.tap(arrow)
    expect tab.attribute(arrow, "aria-label") != before and tally(tab) == "1 reversal"
    tab.tap("Undo")
  }

  for number in [1, 2, 2, 5, 2, 2] { tab.tap(css(".arrow[data-number='{number}']")) }
  wait(2s)
  expect tab.texts(css(".grade")) == ["A+"]
}
