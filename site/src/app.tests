import test_tabs { css, open_tab }

with test_tabs

test "the house is drawn as its blueprint says" {
  tab = open_tab("/")
  expect tab.count(css(".square")) == 15
  expect tab.count(css(".furniture")) == 2
  expect tab.attribute(css(".square:has(.doormat)"), "transform") == "translate(350.0 50.0)"
}
