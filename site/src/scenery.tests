import test_tabs { BrowserTab, css, open_tab }

import ./helpers { choose_level }

with test_tabs

// Whether this part of the scenery is drawn on the tiles with these centers, and on no others.
fn is_only_at(tab: BrowserTab, part: Str, centers: [(Int, Int)]) -> Bool {
  tab.count(css(part)) == centers.size
    and centers.all(((x, y)) => tab.count(css("[transform='translate({x}.0 {y}.0)'] {part}")) == 1)
}

test "the manor's walls, flaps, puddles and furniture are drawn where its blueprint has them" {
  tab = open_tab("/")
  choose_level(tab, "The final exam")
  expect is_only_at(tab, ".right .solid", [(150, 50), (350, 150), (150, 350)])
  expect is_only_at(tab, ".below .solid", [(150, 150), (250, 150)])
  expect is_only_at(tab, ".right .flap", [(150, 150), (350, 350)])
  expect is_only_at(tab, ".puddle", [(150, 250), (350, 250)])
  expect is_only_at(tab, ".furniture", [(50, 50), (550, 50), (550, 250), (50, 350), (250, 350)])
}
