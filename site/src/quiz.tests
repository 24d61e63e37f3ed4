import test_tabs { css, open_tab, wait }

import ./helpers { follow_hints, heading, tally }

test "a quiz begins as every level does, and can be won at its par" (number: u16) {
  set_time_limit(120s)
  level = pop_quiz(number)
  chart = level.start.chart
  expect chart.lets_eat(:dog, :homework) and chart.lets_eat(:vacuum, :sock)
  expect chart.arrows.size == 4 and chart.arrows.all(arrow => arrow.eater != :homework)
  expect solve(Routes(level.home.house()), level.start, 20_000) is :wins_by(moves)
    and moves.size == level.par
  expect level.par >= 5
}

test "a quiz is graded, stays off the report card, and leads to another" with test_tabs {
  set_time_limit(120s)
  tab = open_tab("/")
  tab.click("Levels")
  tab.click("Take a pop quiz")
  first = heading(tab)
  follow_hints(tab)
  expect tab.texts(css(".grade")) == ["A+"]
  expect tab.stored(:local, "marks") is none
  tab.click("Next")
  expect heading(tab).starts_with("Pop quiz no. ") and heading(tab) != first
  expect tally(tab) == "0 reversals"
}
