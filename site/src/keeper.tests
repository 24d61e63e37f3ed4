import random
import sim
import test_tabs { css, wait }

import ./examples { circle, circle_at_par, doggy_bag, usual_excuse }
import ./helpers {
  check_draft, choose_level, delete_puzzle, drawn_tiles, hand_in, heading, link_to, my_puzzles,
  open_maker, open_quick_tab, place, run_check, said_kept, win,
}
import ./keeping { key_for }

with test_tabs

test "a friend's puzzle is only saved when it's kept, and a win on the screen counts" {
  set_time_limit(120s)
  tab = open_quick_tab(link_to("From Zoë", circle()))
  win(tab, circle_at_par)
  expect my_puzzles(tab).is_empty()
  tab.click("Keep")
  expect my_puzzles(tab) == ["From Zoë | Best 5, par 5 | A+"]
  tab.visit(link_to("Another name", circle()))
  wait(1s)
  expect heading(tab) == "Homemade Another name"
    and my_puzzles(tab) == ["From Zoë | Best 5, par 5 | A+"]
}

test "an undone win that Delete has forgotten doesn't count, until Redo brings it back" {
  set_time_limit(120s)
  tab = open_quick_tab(link_to("Circle", circle()))
  win(tab, circle_at_par)
  tab.click("Undo")
  tab.click("Keep")
  expect my_puzzles(tab) == ["Circle | Best 5, par 5 | A+"]
  delete_puzzle(tab, "Circle")
  tab.click("Keep")
  expect my_puzzles(tab) == ["Circle | Par 5"]
  tab.click("Redo")
  expect my_puzzles(tab) == ["Circle | Best 5, par 5 | A+"]
}

test "Keep counts the best win since the puzzle came into play, until it's deleted" {
  set_time_limit(180s)
  tab = open_quick_tab("/")
  choose_level(tab, "Doggy bag")
  open_maker(tab)
  expect run_check(tab) == "Par is 4."
  tab.click("Play")
  hand_in(tab, [3, 1, 2, 2])
  tab.click("Try again")
  win(tab, [3, 3, 3, 1, 3])
  expect my_puzzles(tab).is_empty()
  tab.click("Keep")
  expect my_puzzles(tab) == ["Doggy bag | Best 4, par 4 | A+"]
    and tab.stored(:local, "marks") is none
  tab.click("Start over")
  delete_puzzle(tab, "Doggy bag")
  tab.click("Keep")
  expect my_puzzles(tab) == ["Doggy bag | Par 4"]
}

test "a win outlasts Undo, the maker and a new title, and counts for no other puzzle" {
  set_time_limit(180s)
  tab = open_quick_tab("/")
  open_maker(tab)
  expect run_check(tab) == "Par is 3."
  tab.click("Play")
  win(tab, [1, 2, 2])
  tab.click("Undo")
  tab.click("Back to the maker")
  place(tab, "homework", "b3")
  expect run_check(tab) == "Par is 4."
  tab.click("Keep")
  tab.click("Undo")
  tab.type("Title", "Again")
  expect run_check(tab) == "Par is 3."
  tab.click("Play")
  tab.click("Keep")
  expect my_puzzles(tab) == ["Again | Best 3, par 3 | A+", "The usual excuse | Par 4"]
}

test "playing another puzzle, or a reload, forgets a win that was never kept" {
  set_time_limit(120s)
  tab = open_quick_tab(link_to("The usual excuse", usual_excuse()))
  win(tab, [1, 2, 2])
  tab.click("Undo")
  if each(true, false) { choose_level(tab, "Doggy bag") } else { tab.reload() }
  wait(1s)
  check_draft(tab, "The usual excuse", usual_excuse())
  tab.click("Keep")
  expect my_puzzles(tab) == ["The usual excuse | Par 3"]
}

test "a quiz's win doesn't count for a copy of it, and neither counts for a level" {
  set_time_limit(120s)
  tab = open_quick_tab("/#8.wXPHGZIQ")
  expect heading(tab) == "Pop quiz no. 4242"
  win(tab, [1, 4, 1, 1, 3])
  open_maker(tab)
  expect tab.value("Title") == "Pop quiz no. 4242"
  expect tab.attribute("Manor", "aria-pressed") == "true"
  expect drawn_tiles(tab) == "homework c2, dog a3, vacuum e1, sock d4, sandwich a2"
  expect run_check(tab) == "Par is 5."
  tab.click("Keep")
  expect my_puzzles(tab) == ["Pop quiz no. 4242 | Par 5"]
  tab.click("Play")
  win(tab, [1, 4, 1, 1, 3])
  expect my_puzzles(tab) == ["Pop quiz no. 4242 | Best 5, par 5 | A+"]
  tab.click("Levels")
  expect tab.is_visible("0 of 15 handed in, 0 at par")
}

type Step =
  | win_at_par
  | win_over_par
  | start_over
  | undo_win
  | retitle
  | win_another
  | reload
  | keep
  | delete
  | delete_in_another_tab

// A plain model of one puzzle: its wins that count, the one on the screen, and those on its card.
type Wins { counting: List<Int> = [], on_screen: List<Int> = [], on_card: List<Int>? = none }

fn Wins.take_step(edit self, step: Step) {
  match step {
    :win_at_par | :win_over_par => {
      @on_screen = [if step == :win_at_par { 4 } else { 5 }]
      @counting += @on_screen
      if @on_card is some(earlier) { @on_card = earlier + @on_screen }
    }
    :start_over | :undo_win | :retitle => @on_screen = []
    :win_another | :reload => self = Wins { on_card: @on_card }
    :keep => @on_card = (@on_card else []) + @counting + @on_screen
    :delete | :delete_in_another_tab => self = Wins { on_screen: @on_screen }
  }
}

fn Wins.card(self) -> List<Text> {
  wins = @on_card else return []
  if wins.min() is some(best) { ["Best {best}, par 4"] } else { ["Par 4"] }
}

fn random_steps(seed: Int) -> List<Step> {
  var rng = random.new(seed)
  choices = Step.all[..] + [Step.win_at_par, :win_over_par, :keep, :keep]
  List.filled_by(20, _ => choices[rng.below(choices.size)])
}

test "a kept puzzle's result agrees with a plain list of its wins" {
  set_time_limit(240s)
  steps: List<Step> = each(
    [:win_at_par, :keep, :delete, :keep, :start_over, :delete_in_another_tab, :keep],
    [:win_at_par, :win_another, :keep, :delete, :win_over_par, :undo_win, :retitle, :keep],
    random_steps(1),
    random_steps(2),
    random_steps(3),
  )
  layout = doggy_bag()
  tab = open_quick_tab(link_to("Mine", layout))
  var model = Wins {}
  for at, step in steps {
    if step is :delete | :delete_in_another_tab and model.on_card is none { continue }
    if step is :win_at_par | :win_over_par { tab.press("r") }
    match step {
      :win_at_par => win(tab, [3, 1, 2, 2])
      :win_over_par => win(tab, [3, 3, 3, 1, 3])
      :start_over => tab.press("r")
      :undo_win => if not model.on_screen.is_empty() { tab.press("z") }
      :retitle => tab.visit(link_to("Title {at}", layout))
      :win_another => {
        tab.visit(link_to("Mine", usual_excuse()))
        wait(1s)
        win(tab, [1, 2, 2])
        tab.visit(link_to("Mine", layout))
      }
      :reload => tab.reload()
      :keep => tab.click("Keep")
      :delete => delete_puzzle(tab, my_puzzles(tab)[0].cut_text(" | ").0)
      :delete_in_another_tab => tab.store_file("puzzles/{key_for(layout)}", none)
    }

    wait(1s)
    model.take_step(step)
    expect my_puzzles(tab).map(line => copy line.split_text(" | ").list()[1]) == model.card()
    expect (tab.stored_file("puzzles/{key_for(layout)}") is none) == (model.on_card is none)
  }
}

test "a puzzle that couldn't be saved isn't said to be kept" {
  set_time_limit(120s)
  tab = open_quick_tab(link_to("Circle", circle()))
  tab.set_storage_full(true)
  tab.click("Keep")
  wait(1s)
  expect not tab.is_visible(said_kept)
  tab.set_storage_full(false)
  tab.click("Keep")
  wait(1s)
  expect tab.is_visible(said_kept)
}

test "a puzzle that's deleted isn't said to be kept, whether or not it was saved" {
  set_time_limit(120s)
  is_full = each(true, false)
  tab = open_quick_tab("/")
  open_maker(tab)
  expect run_check(tab) == "Par is 3."
  tab.set_storage_full(is_full)
  tab.click("Keep")
  expect tab.is_visible(said_kept) == not is_full
  delete_puzzle(tab, "The usual excuse")
  expect my_puzzles(tab).is_empty() and not tab.is_visible(said_kept)
  tab.set_storage_full(false)
  sim.always(() => not tab.is_visible(said_kept), () => wait(1m))
}

test "whenever the page says that it's kept, the last Keep is saved and still listed" {
  set_time_limit(240s)
  var rng = random.new(each(1..=3))
  tab = open_quick_tab("/")
  var last_kept: (Text, Text) = ("", "")
  for at in 0..16 {
    layout = if rng.below(2) == 0 { doggy_bag() } else { usual_excuse() }
    file = "puzzles/{key_for(layout)}"
    is_full = rng.below(2) == 0
    if rng.below(5) == 0 {
      tab.set_storage_full(false)
      tab.store_file(file, none)
    } else if rng.below(3) == 0 and my_puzzles(tab).first() is some(line) {
      tab.set_storage_full(is_full)
      delete_puzzle(tab, line.cut_text(" | ").0)
    } else {
      title = "No. {at}."
      tab.visit(link_to(title, layout))
      wait(200ms)
      tab.set_storage_full(is_full)
      tab.click("Keep")
      last_kept = (title, file)
      expect tab.is_visible(said_kept) == not is_full
    }

    if tab.is_visible(said_kept) {
      (title, its_file) = copy last_kept
      expect tab.stored_file(its_file) is some(found) and found.text().contains(title)
      expect my_puzzles(tab).any(line => line.starts_with(title))
    }
  }
}
