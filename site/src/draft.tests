import json
import test_tabs { css, open_tab }

import ./examples { usual_excuse, usual_tiles }
import ./helpers {
  choose_level, drawn_on, drawn_tiles, finding, open_draft, open_maker, place, question,
  replace_draft, reverse_arrows, run_check, tally,
}

with test_tabs

const doggy_bag_tiles = "homework d3, dog c3, vacuum b1, sock c1"

test "the maker opens on the start of the puzzle in play, and after that on the draft" {
  set_time_limit(120s)
  tab = open_tab("/")
  choose_level(tab, "Doggy bag")
  reverse_arrows(tab, [1])
  open_maker(tab)
  expect drawn_tiles(tab) == doggy_bag_tiles
  tab.reload()
  open_maker(tab)
  expect drawn_tiles(tab) == doggy_bag_tiles
  replace_draft(tab)
  expect drawn_tiles(tab) == usual_tiles
  tab.click("Undo")
  place(tab, "dog", "e2")
  tab.reload()
  open_maker(tab)
  expect drawn_tiles(tab) == "homework d3, dog e2, vacuum b1, sock c1"
}

test "in the maker, keys undo and redo edits, and leave the game alone" {
  tab = open_tab("/")
  reverse_arrows(tab, [1])
  open_maker(tab)
  place(tab, "dog", "e2")
  place(tab, "dog", "e3")
  place(tab, "dog", "e3")
  for (key, tile) in [("z", "e2"), ("2", "e2"), ("z", "d1"), ("r", "d1"), ("y", "e2")] {
    tab.press(key)
    expect drawn_on(tab, "dog") == tile
  }

  tab.click("Back to the game")
  expect tally(tab) == "1 reversal"
}

test "Undo doesn't erase what another tab did to the draft" {
  (one, other) = (open_tab("/"), open_tab("/"))
  open_maker(one)
  open_maker(other)
  place(one, "dog", "e2")
  place(other, "sock", "e3")
  expect drawn_tiles(one) == "homework b2, dog e2, vacuum a3, sock e3" and one.is_disabled("Undo")
}

test "a saved draft that can't be read, or breaks a rule, counts as none" {
  tab = open_tab("/")
  on_armchair = json.encode(Puzzle { title: "Bad", layout: usual_excuse(dog: "a1") })
  tab.store(:local, "draft", each("[", on_armchair))
  open_maker(tab)
  expect drawn_tiles(tab) == usual_tiles
}

test "a draft can still be edited when the storage is full" {
  tab = open_tab("/")
  tab.set_storage_full(true)
  open_maker(tab)
  place(tab, "dog", "e2")
  expect drawn_on(tab, "dog") == "e2"
}

test "Copy puzzle in play asks before it replaces a draft, and a yes is one edit" {
  set_time_limit(120s)
  tab = open_tab("/")
  open_maker(tab)
  tab.click("Copy puzzle in play")
  expect question(tab) == "" and tab.is_disabled("Undo")

  with_cat = "{usual_tiles}, cat c3"
  place(tab, "cat", "c3")
  tab.type("Title", "Work in progress")
  expect run_check(tab) == "Par is 3."
  tab.click("Copy puzzle in play")
  expect question(tab).contains("“Work in progress”")
  tab.press("z")
  tab.click("Cancel")
  expect drawn_tiles(tab) == with_cat and tab.value("Title") == "Work in progress"
  expect finding(tab) == "Par is 3."
  tab.reload()
  open_maker(tab)
  expect drawn_tiles(tab) == with_cat

  replace_draft(tab)
  expect drawn_tiles(tab) == usual_tiles and tab.value("Title") == "The usual excuse"
  tab.click("Undo")
  expect drawn_tiles(tab) == with_cat and tab.value("Title") == "Work in progress"
  expect tab.is_disabled("Undo")
}

test "a draft that differs from the copy only in its title is asked about too" {
  tab = open_tab("/")
  open_draft(tab, "Mine", usual_excuse())
  tab.click("Copy puzzle in play")
  expect question(tab).contains("“Mine”")
}

test "a yes doesn't replace a draft that another tab made while the question was up" {
  tab = open_tab("/")
  open_draft(tab, "Mine", usual_excuse())
  tab.click("Copy puzzle in play")
  open_draft(tab, "Newer", usual_excuse(dog: "e2"))
  tab.click("Replace")
  expect question(tab).contains("“Newer”") and drawn_on(tab, "dog") == "e2"
}

test "on a phone, the question shows the whole of the longest title" {
  tab = open_tab("/")
  tab.resize(360, 740)
  open_draft(tab, "W".repeat(40), usual_excuse())
  tab.click("Copy puzzle in play")
  expect not tab.overflows_horizontally(css("dialog.confirm"))
}
