import test_tabs { css, open_tab }

with test_tabs

test "the house is drawn as its blueprint says" {
  tab = open_tab("/")
  expect tab.count(css(".square")) == 15
  expect tab.count(css(".furniture")) == 2
  expect tab.attribute(css(".square:has(.doormat)"), "transform") == "translate(350.0 50.0)"
}

test "each thing is drawn on its tile, and looks hungry if it's chasing something" {
  tab = open_tab("/")
  expect tab.count(css(".actor")) == 4
  expect tab.attribute(css(".actor[data-thing=sock]"), "transform")
    == "translate(350.0 250.0) scale(1.00)"
  expect tab.is_visible(css(".actor[data-thing=dog] .hungry"))
  expect tab.is_visible(css(".actor[data-thing=homework] .scared"))
}
