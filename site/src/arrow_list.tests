import test_tabs { open_tab }

import ./examples { full_house }
import ./helpers { add_arrow, listed_arrows, make_puzzle, open_maker, pick_up, refusal }

with test_tabs

test "arrows are added, turned and removed, and each of those is undone" {
  tab = open_tab("/")
  open_maker(tab)
  add_arrow(tab, "Dog", "Vacuum")
  add_arrow(tab, "Sock", "Dog")
  tab.click("Turn arrow 4")
  tab.click("Remove arrow 3")
  for added in [
    "Dog eats Sock",
    "Dog eats Vacuum, Dog eats Sock",
    "Dog eats Vacuum, Sock eats Dog",
    "Dog eats Vacuum",
  ] {
    expect listed_arrows(tab).join(", ") == "Dog eats Homework, Vacuum eats Sock, {added}"
    tab.click("Undo")
  }

  expect listed_arrows(tab).size == 2 and tab.is_disabled("Undo")
}

test "an arrow that breaks a rule is refused with its reason, and changes nothing" {
  tab = open_tab("/")
  open_maker(tab)
  for button in ["Turn arrow 2", "Remove arrow 1"] {
    tab.click(button)
    expect refusal(tab) == "Arrows 1 and 2 are fixed."
  }

  for (eater, meal, reason) in [
    ("Sock", "Vacuum", "The sock and the vacuum already share an arrow."),
    ("Homework", "Sock", "The homework starts by eating nothing."),
    ("Dog", "Dog", "Nothing can eat itself."),
    ("Grandpa", "Dog", "Grandpa isn't in the house."),
  ] {
    add_arrow(tab, eater, meal)
    expect refusal(tab) == reason
  }

  expect listed_arrows(tab) == ["Dog eats Homework", "Vacuum eats Sock"] and tab.is_disabled("Undo")
}

test "a tenth arrow is refused, and a thing that's removed takes its arrows along" {
  set_time_limit(120s)
  tab = open_tab("/")
  make_puzzle(tab, full_house())
  add_arrow(tab, "Cat", "Dog")
  expect refusal(tab) == "There's only room for 9 arrows." and listed_arrows(tab).size == 9
  pick_up(tab, "duck")
  tab.click("Remove the duck")
  expect listed_arrows(tab)[2..]
    == ["Sandwich eats Vacuum", "Sock eats Homework", "Grandpa eats Sock", "Dog eats Sock"]
}
