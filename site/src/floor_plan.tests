import test_tabs { css, open_blank_tab, open_tab }

import ./examples { usual_tiles }
import ./helpers {
  drawn_on, drawn_tiles, in_tray, is_drawn_swallowed, open_maker, pick_up, place, refusal,
  switch_of, switched_on,
}

with test_tabs

test "a thing is moved from the tray or from the floor, and a guest can come and go" {
  tab = open_tab("/")
  open_maker(tab)
  place(tab, "cat", "e3")
  tab.click("b2, the homework")
  tab.click("b3")
  expect drawn_tiles(tab) == "homework b3, dog d1, vacuum a3, sock d3, cat e3"
  pick_up(tab, "cat")
  tab.click("Remove the cat")
  expect drawn_tiles(tab) == "homework b3, dog d1, vacuum a3, sock d3"
}

test "a move that breaks a rule is refused with its reason, and changes nothing" {
  tab = open_tab("/")
  open_maker(tab)
  place(tab, "sock", "a1")
  expect refusal(tab) == "Nothing can start on the furniture."
  place(tab, "sock", "b2")
  expect refusal(tab) == "That tile is taken."
  pick_up(tab, "dog")
  tab.click("Remove the dog")
  expect refusal(tab) == "The dog is in every puzzle."
  expect drawn_tiles(tab) == usual_tiles and tab.is_disabled("Undo")

  place(tab, "dog", "c1")
  expect refusal(tab) == ""
  place(tab, "homework", "d1")
  expect refusal(tab) == "The homework can't start on the mat."
    and drawn_on(tab, "homework") == "b2"
}

test "what doesn't fit a new house waits to be placed again" {
  tab = open_tab("/")
  open_maker(tab)
  place(tab, "vacuum", "c2")
  tab.click("Flooded house")
  expect drawn_tiles(tab) == "homework b2, dog d1, sock d3"
  expect tab.is_visible("The vacuum is waiting to be placed.")
  place(tab, "vacuum", "c2")
  expect refusal(tab) == "The vacuum won't step in a puddle."
  place(tab, "vacuum", "c4")
  expect drawn_on(tab, "vacuum") == "c4" and tab.count(css(".waiting")) == 0
}

test "things can be moved by the keyboard alone" {
  tab = open_tab("/")
  open_maker(tab)
  tab.press_in(css(".tray [data-thing=grandpa]"), "enter")
  for key in ["tab", "left", "down", "down", "down", "right", "space"] { tab.press(key) }
  for key in ["up", "enter", "right", "right", "right", "right", "enter"] { tab.press(key) }
  expect drawn_tiles(tab) == "homework e2, dog d1, vacuum a3, sock d3, grandpa b3"
  for key in ["enter", "escape", "left", "enter"] { tab.press(key) }
  expect drawn_on(tab, "homework") == "e2"
}

test "things can be moved by touch, and the maker fits a phone" {
  tab = open_blank_tab()
  tab.add_touch_screen()
  tab.resize(360, 740)
  tab.visit("/")
  for target in ["Levels", "Make a puzzle", "Manor", "b2, the homework", "f4"] { tab.tap(target) }
  expect drawn_on(tab, "homework") == "f4" and not tab.overflows_horizontally(css("html"))
}

test "a meal goes where its eater does, even to wait, and a tile picks the eater" {
  set_time_limit(120s)
  tab = open_tab("/")
  open_maker(tab)
  tab.click(switch_of(2))
  tab.click("a3, the vacuum")
  tab.click("c2")
  expect drawn_tiles(tab) == "homework b2, dog d1, vacuum c2, sock c2"
  tab.click("Flooded house")
  expect drawn_tiles(tab) == "homework b2, dog d1" and in_tray(tab, "sock") == "inside the vacuum"
  expect tab.is_visible("The vacuum is waiting to be placed.") and tab.is_disabled("Check")
  place(tab, "vacuum", "c4")
  expect drawn_on(tab, "sock") == "c4" and is_drawn_swallowed(tab, "sock")
  place(tab, "sock", "c4")
  expect refusal(tab) == "That tile is taken." and switched_on(tab) == [2]
}
