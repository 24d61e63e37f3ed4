import test_tabs { BrowserTab, css, open_tab }

import ./helpers {
  drawn_on, finding, my_puzzles, open_maker, open_slow_tab, place, refusal, run_check,
}

with test_tabs

const long_title = "The dog and the vacuum go for a very long walk"
const wrong_length = "A title has 1 to 40 characters."
const only_spaces = "A title can't be only white space."

fn usable_buttons(tab: BrowserTab) -> List<Text> { tab.texts(css(".uses button:enabled")) }

test "a title is saved as it's typed, and a run of typing is one step" {
  tab = open_tab("/")
  open_maker(tab)
  place(tab, "dog", "e2")
  tab.type("Title", "x")
  for key in ["y", "z", "space", "1"] { tab.press(key) }
  tab.click("Undo")
  expect tab.value("Title") == "The usual excuse" and drawn_on(tab, "dog") == "e2"
  tab.click("Redo")
  expect tab.value("Title") == "xyz 1"
  tab.type("Title", " two  spaces ")
  tab.reload()
  open_maker(tab)
  expect tab.value("Title") == " two  spaces "
}

test "a title that's empty or too long is refused, and changes nothing" {
  tab = open_tab("/")
  open_maker(tab)
  bad = each("", "a".repeat(41))
  tab.type("Title", "T")
  tab.type("Title", bad)
  expect refusal(tab) == "A title has 1 to 40 characters." and tab.value("Title") == bad
  tab.press("tab")
  expect tab.value("Title") == "The usual excuse" and tab.is_disabled("Undo")
  tab.type("Title", "é".repeat(40))
  tab.press("tab")
  expect refusal(tab) == "" and tab.value("Title") == "é".repeat(40)
}

test "a refused title stays to be mended, and nothing can be kept meanwhile" {
  set_time_limit(180s)
  tab = open_slow_tab("/")
  open_maker(tab)
  expect run_check(tab) == "Par is 3."
  tab.type("Title", long_title)
  expect finding(tab) == "Par is 3."
  place(tab, "homework", "b3")
  expect run_check(tab) == "Par is 4."
  expect tab.value("Title") == long_title and refusal(tab) == wrong_length
  expect usable_buttons(tab).is_empty()

  mended = "The dog and the vacuum go for a walk"
  tab.type("Title", mended)
  expect usable_buttons(tab) == ["Play", "Keep", "Copy link"]
  tab.click("Keep")
  expect my_puzzles(tab) == ["{mended} | Par 4"]
  tab.type("Title", "   ")
  expect refusal(tab) == only_spaces and usable_buttons(tab).is_empty()
  tab.click("Undo")
  expect tab.value("Title") == mended and drawn_on(tab, "homework") == "b3"
  expect refusal(tab) == "" and finding(tab) == "Par is 4."
}

test "clicking about at random never breaks the maker" {
  set_time_limit(180s)
  tab = open_tab("/")
  open_maker(tab)
  tab.run_random_steps(80)
}
