import test_tabs { css, open_blank_tab, open_tab }

import ./examples { food_chain, full_house, with_eaten }
import ./helpers {
  add_arrow, drawn_on, in_tray, is_drawn_swallowed, listed_arrows, make_puzzle, open_draft,
  open_maker, pick_up, place, refusal, switch_of, switched_on,
}

with test_tabs

test "arrows are added, turned and removed, and each of those is undone" {
  tab = open_tab("/")
  open_maker(tab)
  add_arrow(tab, "Dog", "Vacuum")
  add_arrow(tab, "Sock", "Dog")
  tab.click("Turn arrow 4")
  tab.click("Remove arrow 3")
  for added in [
    "Dog eats Sock",
    "Dog eats Vacuum, Dog eats Sock",
    "Dog eats Vacuum, Sock eats Dog",
    "Dog eats Vacuum",
  ] {
    expect listed_arrows(tab).join(", ") == "Dog eats Homework, Vacuum eats Sock, {added}"
    tab.click("Undo")
  }

  expect listed_arrows(tab).size == 2 and tab.is_disabled("Undo")
}

test "an arrow that breaks a rule is refused with its reason, and changes nothing" {
  tab = open_tab("/")
  open_maker(tab)
  for button in ["Turn arrow 2", "Remove arrow 1"] {
    tab.click(button)
    expect refusal(tab) == "Arrows 1 and 2 are fixed."
  }

  for (eater, meal, reason) in [
    ("Sock", "Vacuum", "The sock and the vacuum already share an arrow."),
    ("Homework", "Sock", "The homework starts by eating nothing."),
    ("Dog", "Dog", "Nothing can eat itself."),
    ("Grandpa", "Dog", "Grandpa isn't in the house."),
  ] {
    add_arrow(tab, eater, meal)
    expect refusal(tab) == reason
  }

  expect listed_arrows(tab) == ["Dog eats Homework", "Vacuum eats Sock"] and tab.is_disabled("Undo")
}

test "a tenth arrow is refused, and a thing that's removed takes its arrows along" {
  set_time_limit(120s)
  tab = open_tab("/")
  make_puzzle(tab, full_house())
  add_arrow(tab, "Cat", "Dog")
  expect refusal(tab) == "There's only room for 9 arrows." and listed_arrows(tab).size == 9
  pick_up(tab, "duck")
  tab.click("Remove the duck")
  expect listed_arrows(tab)[2..]
    == ["Sandwich eats Vacuum", "Sock eats Homework", "Grandpa eats Sock", "Dog eats Sock"]
}

test "each way of letting a meal out switches its arrow off, and is undone" {
  set_time_limit(180s)
  tab = open_tab("/")
  open_maker(tab)
  place(tab, "cat", "c3")
  place(tab, "sandwich", "e3")
  add_arrow(tab, "Cat", "Sandwich")
  expect switched_on(tab).is_empty()
  tab.click(switch_of(3))
  for way, (third_arrow, spot) in [
    ("Sandwich eats Cat", "waiting"),
    ("", "waiting"),
    ("", "waiting"),
    ("Cat eats Sandwich", "e2"),
  ] {
    match way {
      0 => tab.click("Turn arrow 3")
      1 => tab.click("Remove arrow 3")
      2 => {
        pick_up(tab, "cat")
        tab.click("Remove the cat")
      }
      else => place(tab, "sandwich", "e2")
    }

    expect listed_arrows(tab)[2..].join("") == third_arrow and switched_on(tab).is_empty()
    expect in_tray(tab, "sandwich") == spot and not is_drawn_swallowed(tab, "sandwich")
    tab.click("Undo")
    expect switched_on(tab) == [3] and in_tray(tab, "sandwich") == "inside the cat"
  }

  tab.reload()
  open_maker(tab)
  expect switched_on(tab) == [3] and in_tray(tab, "sandwich") == "inside the cat"
  expect is_drawn_swallowed(tab, "sandwich") and drawn_on(tab, "sandwich") == "c3"
}

test "a switch that's refused stays off, and its reason is on the screen" {
  set_time_limit(120s)
  tab = open_tab("/")
  tab.resize(360, 740)
  open_draft(tab, "Pile", with_eaten(food_chain(), [2, 3, 4, 5, 6, 7, 9]))
  for (number, reason) in [
    (1, "The homework is already inside the sandwich."),
    (8, "Nothing can end up inside itself."),
  ] {
    tab.click(switch_of(number))
    expect refusal(tab) == reason and switched_on(tab) == [2, 3, 4, 5, 6, 7, 9]
    box = tab.bounding_box(css(".chalkboard .refusal"))
    expect box.y >= 0.0 and box.y + box.height <= 740.5 and tab.is_disabled("Undo")
  }
}

test "a switch is worked by the keyboard, and Z undoes it from there" {
  tab = open_tab("/")
  open_maker(tab)
  tab.press_in(switch_of(2), "space")
  expect switched_on(tab) == [2] and tab.is_focused(switch_of(2))
  tab.press("z")
  expect switched_on(tab).is_empty() and in_tray(tab, "sock") == "d3"
}

test "on a phone, each of nine arrows can be read and its switch tapped" {
  set_time_limit(180s)
  tab = open_blank_tab()
  tab.add_touch_screen()
  tab.resize(360, 740)
  tab.visit("/")
  open_draft(tab, "Nine", food_chain())
  parts = tab.bounding_boxes(css(".arrows :is(.words, label, button)"))
  expect parts.size == 36 and parts.all(box => parts.count(other => other.overlaps(box)) == 1)
  expect parts.all(box => box.x >= 0.0 and box.x + box.width <= 360.0)
  expect tab.bounding_boxes(css(".arrows label")).all(box => box.height >= 32.0)
  for number in 1..=9 {
    expect not tab.overflows_horizontally(css(".arrows li:nth-child({number}) .words"))
    tab.tap(switch_of(number))
    expect switched_on(tab) == [number] and not tab.overflows_horizontally(css("html"))
    tab.tap("Undo")
  }
}
