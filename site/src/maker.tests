import test_tabs { open_tab }

import ./helpers { drawn_on, open_maker, place, refusal }

with test_tabs

test "a title is saved as it's typed, and a run of typing is one step" {
  tab = open_tab("/")
  open_maker(tab)
  place(tab, "dog", "e2")
  tab.type("Title", "x")
  for key in ["y", "z", "space", "1"] { tab.press(key) }
  tab.click("Undo")
  expect tab.value("Title") == "The usual excuse" and drawn_on(tab, "dog") == "e2"
  tab.click("Redo")
  expect tab.value("Title") == "xyz 1"
  tab.type("Title", " two  spaces ")
  tab.reload()
  open_maker(tab)
  expect tab.value("Title") == " two  spaces "
}

test "a title that's empty or too long is refused, and changes nothing" {
  tab = open_tab("/")
  open_maker(tab)
  bad = each("", "a".repeat(41))
  tab.type("Title", "T")
  tab.type("Title", bad)
  expect refusal(tab) == "A title has 1 to 40 characters." and tab.value("Title") == bad
  tab.press("tab")
  expect tab.value("Title") == "The usual excuse" and tab.is_disabled("Undo")
  tab.type("Title", "é".repeat(40))
  tab.press("tab")
  expect refusal(tab) == "" and tab.value("Title") == "é".repeat(40)
}

test "clicking about at random never breaks the maker" {
  set_time_limit(180s)
  tab = open_tab("/")
  open_maker(tab)
  tab.run_random_steps(80)
}
