import random
import sim
import test_tabs { BrowserTab, css, wait }

import ./examples { doggy_bag }
import ./helpers {
  choose_level, delete_puzzle, hand_in, link_to, my_puzzles, open_maker, open_quick_tab, place,
  run_check, said_kept, win,
}

with test_tabs

// This counts Stet's own notices too.
fn warnings(tab: BrowserTab) -> Int {
  shown = tab.texts(css("#notices, .toast")).join("")
  shown.split_text("couldn't be saved").list().size - 1
}

fn dismiss(tab: BrowserTab) {
  tab.click(css("#notices button, .toast[data-kind=error] [aria-label=Dismiss]"))
  expect warnings(tab) == 0
}

test "each win that can't be saved warns afresh, and warnings don't pile up" {
  set_time_limit(120s)
  tab = open_quick_tab("/")
  tab.set_storage_full(true)
  win(tab, [1, 2, 2])
  expect warnings(tab) == 1
  dismiss(tab)
  choose_level(tab, "Doggy bag")
  hand_in(tab, [3, 3, 3, 1, 3])
  expect warnings(tab) == 1
  dismiss(tab)
  tab.click("Try again")
  win(tab, [3, 1, 2, 2])
  expect warnings(tab) == 1
  choose_level(tab, "Moving target")
  win(tab, [1, 3, 2, 2])
  wait(1m)
  expect warnings(tab) == 1
}

test "each Keep that can't be saved warns afresh, until there's room" {
  set_time_limit(120s)
  tab = open_quick_tab("/")
  open_maker(tab)
  expect run_check(tab) == "Par is 3."
  tab.set_storage_full(true)
  tab.click("Keep")
  expect warnings(tab) == 1
  dismiss(tab)
  tab.click("Keep")
  expect warnings(tab) == 1
  dismiss(tab)
  place(tab, "homework", "b3")
  expect run_check(tab) == "Par is 4."
  if warnings(tab) > 0 { dismiss(tab) }
  tab.click("Keep")
  expect warnings(tab) == 1 and not tab.is_visible(said_kept)
  tab.set_storage_full(false)
  tab.click("Keep")
  expect warnings(tab) == 0 and tab.is_visible(said_kept)
  tab.reload()
  expect my_puzzles(tab).has("The usual excuse | Par 4")
}

// This guards the order of writes and reads that puzzle_files.wait_for_save rests on.
test "a Keep that works doesn't warn for a moment because the one before it failed" {
  set_time_limit(120s)
  tab = open_quick_tab(link_to("Mine", doggy_bag()))
  tab.set_storage_full(true)
  tab.click("Keep")
  dismiss(tab)
  tab.set_storage_full(false)
  sim.always(() => warnings(tab) == 0, () => tab.click("Keep"))
  expect tab.is_visible(said_kept)
}

test "the draft warns when it starts to fail, and a save that works takes the warning back" {
  set_time_limit(120s)
  tab = open_quick_tab("/")
  tab.set_storage_full(true)
  open_maker(tab)
  expect warnings(tab) == 1
  tab.set_storage_full(false)
  tab.click("Sound")
  expect warnings(tab) == 1
  tab.type("Title", "x")
  expect warnings(tab) == 0
}

test "the warning stays until all that it's about has been saved" {
  set_time_limit(120s)
  tab = open_quick_tab("/")
  open_maker(tab)
  expect run_check(tab) == "Par is 3."
  tab.click("Back to the game")
  tab.set_storage_full(true)
  win(tab, [1, 2, 2])
  open_maker(tab)
  tab.click("Keep")
  tab.set_storage_full(false)
  tab.click("Keep")
  expect tab.is_visible(said_kept) and warnings(tab) == 1
  choose_level(tab, "Doggy bag")
  win(tab, [3, 1, 2, 2])
  expect warnings(tab) == 0
  tab.reload()
  expect my_puzzles(tab) == ["The usual excuse | Par 3"]
  tab.click("Levels")
  expect tab.is_visible("2 of 15 handed in, 2 at par")
}

test "a Delete warns afresh while another puzzle still isn't saved" {
  set_time_limit(120s)
  tab = open_quick_tab("/")
  open_maker(tab)
  expect run_check(tab) == "Par is 3."
  tab.set_storage_full(true)
  tab.click("Keep")
  place(tab, "homework", "b3")
  tab.type("Title", "Second")
  expect run_check(tab) == "Par is 4."
  tab.click("Keep")
  dismiss(tab)
  delete_puzzle(tab, "Second")
  expect warnings(tab) == 1 and my_puzzles(tab) == ["The usual excuse | Par 3"]
}

test "the sound only warns when it starts to fail, and a win that's no better doesn't warn" {
  set_time_limit(120s)
  tab = open_quick_tab("/")
  tab.set_storage_full(true)
  tab.click("Sound")
  dismiss(tab)
  for _ in 0..2 { tab.click("Sound") }
  expect warnings(tab) == 0
  choose_level(tab, "Doggy bag")
  win(tab, [3, 1, 2, 2])
  dismiss(tab)
  tab.click("Start over")
  win(tab, [3, 3, 3, 1, 3])
  expect warnings(tab) == 0
}

// Everything that the page saves.
type Save = level_win | puzzle_win | keep | delete | draft | sound

// Later wins are better than the first, and each Keep has a new title to save.
fn make_save(tab: BrowserTab, save: Save, earlier_ones: Int) {
  moves: List<Int> = if earlier_ones == 0 { [3, 3, 3, 1, 3] } else { [3, 1, 2, 2] }
  if save is :puzzle_win | :keep {
    tab.visit(link_to("{save.name} {earlier_ones}", doggy_bag()))
    wait(1s)
  }

  match save {
    :level_win => {
      choose_level(tab, "Doggy bag")
      win(tab, moves)
    }
    :puzzle_win => win(tab, moves)
    :keep => tab.click("Keep")
    :delete => {
      tab.click("Levels")
      if tab.is_visible(css(".kept")) {
        tab.click(css(".kept .delete"))
        tab.click("Delete")
      }

      tab.click("Close")
    }
    :draft => {
      open_maker(tab)
      tab.type("Title", "{earlier_ones}")
      tab.click("Back to the game")
    }
    :sound => tab.click("Sound")
  }
}

fn results(tab: BrowserTab) -> List<Text> {
  tab.click("Levels")
  shown = tab.texts(css(".result"))
  tab.click("Close")
  shown
}

test "whatever came before, a Keep or a new result gets one warning if it can't be saved" {
  set_time_limit(240s)
  var rng = random.new(each(1..=4))
  tab = open_quick_tab("/")
  var done = List<Save>()
  for _ in 0..3 {
    var saves: List<Save> = copy Save.all
    rng.shuffle(edit saves)
    for save in saves {
      is_full = rng.below(4) > 0
      tab.set_storage_full(is_full)
      if warnings(tab) > 0 and rng.below(4) > 0 { dismiss(tab) }
      (warned, before) = (warnings(tab), results(tab))
      make_save(tab, save, done.count(it => it == save))
      done.push(save)
      expect warnings(tab) <= if is_full { 1 } else { warned }
      if is_full and (save == :keep or (save != :delete and results(tab) != before)) {
        expect warnings(tab) == 1
      }
    }
  }
}
