import test_tabs { css, open_blank_tab, open_tab }

import ./helpers { choose_level, tally }

with test_tabs

test "the house is drawn as its blueprint says" {
  tab = open_tab("/")
  expect tab.count(css(".square")) == 15
  expect tab.count(css(".furniture")) == 2
  expect tab.attribute(css(".square:has(.doormat)"), "transform") == "translate(350.0 50.0)"
}

test "each thing is drawn on its tile, and looks hungry if it's chasing something" {
  tab = open_tab("/")
  expect tab.count(css(".actor")) == 4
  expect tab.attribute(css(".actor[data-thing=sock]"), "transform")
    == "translate(350.0 250.0) scale(1.00)"
  expect tab.is_visible(css(".actor[data-thing=dog] .hungry"))
  expect tab.is_visible(css(".actor[data-thing=homework] .scared"))
}

test "on a phone, the house, the chart and the buttons share one screen" {
  tab = open_tab("/")
  tab.resize(390, 844)
  choose_level(tab, "In a flap")
  expect not tab.overflows_horizontally(css("html"))
  controls = tab.bounding_box(css(".controls"))
  expect tab.bounding_box(css(".stage")).y > 0.0 and controls.y + controls.height <= 844.0
}

test "a tap makes one move, and leaves no preview behind" {
  tab = open_blank_tab()
  tab.add_touch_screen()
  tab.visit("/")
  tab.tap("Reverse: Dog eats Homework")
  expect tally(tab) == "1 reversal" and tab.is_visible("Pick an arrow to turn it around.")
}

test "clicking about at random never breaks the page" {
  set_time_limit(120s)
  tab = open_tab("/")
  choose_level(tab, each("Doggy bag", "Packed lunch"))
  tab.run_random_steps(80)
}
