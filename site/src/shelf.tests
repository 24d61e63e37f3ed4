import json
import random
import test_tabs { css, wait }

import ./examples { circle, doggy_bag, usual_excuse }
import ./helpers {
  check_draft, choose_level, copy_link, delete_puzzle, drawn_tiles, hand_in, heading, link_to,
  my_puzzles, open_maker, open_quick_tab, place, press_arrows, replace_draft, run_check, switch_of,
  switched_on, win,
}
import ./keeping { Kept }

with test_tabs

const at_par = [4, 1, 2, 2, 2]

test "a kept puzzle has a result of its own, and keeping it again only renames it" {
  set_time_limit(180s)
  tab = open_quick_tab("/")
  check_draft(tab, "The final exam", circle())
  tab.click("Keep")
  expect tab.is_visible("It's kept under My puzzles.")
    and my_puzzles(tab) == ["The final exam | Par 5"]
  tab.click("Play")
  win(tab, at_par)
  expect my_puzzles(tab) == ["The final exam | Best 5, par 5 | A+"]
  tab.reload()
  expect my_puzzles(tab) == ["The final exam | Best 5, par 5 | A+"]
  tab.click("Levels")
  expect tab.is_visible("0 of 15 handed in, 0 at par")
  tab.click(css(".week:not(.mine) strong", text: "The final exam"))
  expect heading(tab) == "Week 3, Friday The final exam" and tab.is_visible("Par is 9")

  check_draft(tab, "Round and round", circle())
  tab.click("Keep")
  expect my_puzzles(tab) == ["Round and round | Best 5, par 5 | A+"]
  check_draft(tab, "Round and round", usual_excuse(homework: "b3"))
  tab.click("Keep")
  expect my_puzzles(tab).sorted()
    == ["Round and round | Best 5, par 5 | A+", "Round and round | Par 4"]
  tab.click("Play")
  win(tab, [1, 2, 2, 2])
  expect my_puzzles(tab).sorted()
    == ["Round and round | Best 4, par 4 | A+", "Round and round | Best 5, par 5 | A+"]
}

test "a friend's puzzle is only saved when it's kept, and a win on the screen counts" {
  set_time_limit(120s)
  tab = open_quick_tab(link_to("From Zoë", circle()))
  win(tab, at_par)
  expect my_puzzles(tab).is_empty()
  tab.click("Keep")
  expect my_puzzles(tab) == ["From Zoë | Best 5, par 5 | A+"]
  tab.visit(link_to("Another name", circle()))
  wait(1s)
  expect heading(tab) == "Homemade Another name"
    and my_puzzles(tab) == ["From Zoë | Best 5, par 5 | A+"]
}

test "an undone win that Delete has forgotten doesn't count, until Redo brings it back" {
  set_time_limit(120s)
  tab = open_quick_tab(link_to("Circle", circle()))
  win(tab, at_par)
  tab.click("Undo")
  tab.click("Keep")
  expect my_puzzles(tab) == ["Circle | Best 5, par 5 | A+"]
  delete_puzzle(tab, "Circle")
  tab.click("Keep")
  expect my_puzzles(tab) == ["Circle | Par 5"]
  tab.click("Redo")
  expect my_puzzles(tab) == ["Circle | Best 5, par 5 | A+"]
}

test "Keep counts the best win since the puzzle came into play, until it's deleted" {
  set_time_limit(180s)
  tab = open_quick_tab("/")
  choose_level(tab, "Doggy bag")
  open_maker(tab)
  expect run_check(tab) == "Par is 4."
  tab.click("Play")
  hand_in(tab, [3, 1, 2, 2])
  tab.click("Try again")
  win(tab, [3, 3, 3, 1, 3])
  expect my_puzzles(tab).is_empty()
  tab.click("Keep")
  expect my_puzzles(tab) == ["Doggy bag | Best 4, par 4 | A+"]
    and tab.stored(:local, "marks") is none
  tab.click("Start over")
  delete_puzzle(tab, "Doggy bag")
  tab.click("Keep")
  expect my_puzzles(tab) == ["Doggy bag | Par 4"]
}

test "a win outlasts Undo, the maker and a new title, and counts for no other puzzle" {
  set_time_limit(180s)
  tab = open_quick_tab("/")
  open_maker(tab)
  expect run_check(tab) == "Par is 3."
  tab.click("Play")
  win(tab, [1, 2, 2])
  tab.click("Undo")
  tab.click("Back to the maker")
  place(tab, "homework", "b3")
  expect run_check(tab) == "Par is 4."
  tab.click("Keep")
  tab.click("Undo")
  tab.type("Title", "Again")
  expect run_check(tab) == "Par is 3."
  tab.click("Play")
  tab.click("Keep")
  expect my_puzzles(tab) == ["Again | Best 3, par 3 | A+", "The usual excuse | Par 4"]
}

test "playing another puzzle, or a reload, forgets a win that was never kept" {
  set_time_limit(120s)
  tab = open_quick_tab(link_to("The usual excuse", usual_excuse()))
  win(tab, [1, 2, 2])
  tab.click("Undo")
  if each(true, false) { choose_level(tab, "Doggy bag") } else { tab.reload() }
  wait(1s)
  check_draft(tab, "The usual excuse", usual_excuse())
  tab.click("Keep")
  expect my_puzzles(tab) == ["The usual excuse | Par 3"]
}

test "a quiz's win doesn't count for a copy of it, and neither counts for a level" {
  set_time_limit(120s)
  tab = open_quick_tab("/#8.wXPHGZIQ")
  expect heading(tab) == "Pop quiz no. 4242"
  win(tab, [1, 4, 1, 1, 3])
  open_maker(tab)
  expect tab.value("Title") == "Pop quiz no. 4242"
  expect tab.attribute("Manor", "aria-pressed") == "true"
  expect drawn_tiles(tab) == "homework c2, dog a3, vacuum e1, sock d4, sandwich a2"
  expect run_check(tab) == "Par is 5."
  tab.click("Keep")
  expect my_puzzles(tab) == ["Pop quiz no. 4242 | Par 5"]
  tab.click("Play")
  win(tab, [1, 4, 1, 1, 3])
  expect my_puzzles(tab) == ["Pop quiz no. 4242 | Best 5, par 5 | A+"]
  tab.click("Levels")
  expect tab.is_visible("0 of 15 handed in, 0 at par")
}

test "Keep in the game gives the card the title that's in play, and leaves its result" {
  set_time_limit(120s)
  tab = open_quick_tab("/")
  open_maker(tab)
  tab.type("Title", "Old")
  expect run_check(tab) == "Par is 3."
  tab.click("Keep")
  tab.click("Play")
  win(tab, [1, 2, 2])
  tab.click("Back to the maker")
  tab.type("Title", "New")
  tab.click("Keep")
  expect my_puzzles(tab) == ["New | Best 3, par 3 | A+"]
  tab.click("Back to the game")
  expect heading(tab) == "Homemade Old"
  tab.click("Keep")
  expect my_puzzles(tab) == ["Old | Best 3, par 3 | A+"]
}

type Step =
  | win_at_par
  | win_over_par
  | start_over
  | undo_win
  | retitle
  | win_another
  | reload
  | keep
  | delete
  | delete_in_another_tab

// A plain model of one puzzle: its wins that count, the one on the screen, and those on its card.
type Wins { counting: List<Int> = [], on_screen: List<Int> = [], on_card: List<Int>? = none }

fn Wins.take_step(edit self, step: Step) {
  match step {
    :win_at_par | :win_over_par => {
      @on_screen = [if step == :win_at_par { 4 } else { 5 }]
      @counting += @on_screen
      if @on_card is some(earlier) { @on_card = earlier + @on_screen }
    }
    :start_over | :undo_win | :retitle => @on_screen = []
    :win_another | :reload => self = Wins { on_card: @on_card }
    :keep => @on_card = (@on_card else []) + @counting + @on_screen
    :delete | :delete_in_another_tab => self = Wins { on_screen: @on_screen }
  }
}

fn Wins.card(self) -> List<Text> {
  wins = @on_card else return []
  if wins.min() is some(best) { ["Best {best}, par 4"] } else { ["Par 4"] }
}

fn random_steps(seed: Int) -> List<Step> {
  var rng = random.new(seed)
  choices = Step.all[..] + [Step.win_at_par, :win_over_par, :keep, :keep]
  List.filled_by(20, _ => choices[rng.below(choices.size)])
}

test "a kept puzzle's result agrees with a plain list of its wins" {
  set_time_limit(240s)
  steps: List<Step> = each(
    [:win_at_par, :keep, :delete, :keep, :start_over, :delete_in_another_tab, :keep],
    [:win_at_par, :win_another, :keep, :delete, :win_over_par, :undo_win, :retitle, :keep],
    random_steps(1),
    random_steps(2),
    random_steps(3),
  )
  layout = doggy_bag()
  tab = open_quick_tab(link_to("Mine", layout))
  var model = Wins {}
  for at, step in steps {
    if step is :delete | :delete_in_another_tab and model.on_card is none { continue }
    if step is :win_at_par | :win_over_par { tab.press("r") }
    match step {
      :win_at_par => win(tab, [3, 1, 2, 2])
      :win_over_par => win(tab, [3, 3, 3, 1, 3])
      :start_over => tab.press("r")
      :undo_win => if not model.on_screen.is_empty() { tab.press("z") }
      :retitle => tab.visit(link_to("Title {at}", layout))
      :win_another => {
        tab.visit(link_to("Mine", usual_excuse()))
        wait(1s)
        win(tab, [1, 2, 2])
        tab.visit(link_to("Mine", layout))
      }
      :reload => tab.reload()
      :keep => tab.click("Keep")
      :delete => delete_puzzle(tab, my_puzzles(tab)[0].cut_text(" | ").0)
      :delete_in_another_tab => tab.store_file("puzzles/{key_for(layout)}", none)
    }

    wait(1s)
    model.take_step(step)
    expect my_puzzles(tab).map(line => copy line.split_text(" | ").list()[1]) == model.card()
    expect (tab.stored_file("puzzles/{key_for(layout)}") is none) == (model.on_card is none)
  }
}

test "picking a kept puzzle checks it again, and takes a link's place" {
  set_time_limit(120s)
  tab = open_quick_tab(link_to("Linked", usual_excuse()))
  forged = Kept { puzzle: Puzzle { title: "Forged", layout: circle() }, par: 2 }
  tab.store_file("puzzles/{key_for(circle())}", json.encode(forged).bytes)
  tab.click("Levels")
  tab.click(css(".kept strong"))
  wait(1s)
  expect heading(tab) == "Homemade Forged" and tab.is_visible("Par is 5") and tab.address() == "/"
}

test "deleting asks first, and a later win doesn't bring the puzzle back" {
  set_time_limit(120s)
  tab = open_quick_tab("/")
  check_draft(tab, "Other", usual_excuse())
  tab.click("Keep")
  check_draft(tab, "Circle", circle())
  tab.click("Keep")
  tab.click("Play")
  for (answer, left) in [("Cancel", 2), ("Delete", 1)] {
    tab.click("Levels")
    tab.click("Delete Circle")
    tab.click(answer)
    expect tab.count(css(".kept")) == left
    tab.click("Close")
  }

  win(tab, at_par)
  tab.reload()
  expect my_puzzles(tab) == ["Other | Par 3"]
}

test "two tabs that keep and win at the same time lose nothing" {
  set_time_limit(120s)
  one = open_quick_tab(link_to("One", circle()))
  other = open_quick_tab(link_to("Other", usual_excuse()))
  one.click("Keep")
  other.click("Keep")
  press_arrows(one, [4, 1, 2, 2])
  press_arrows(other, [1, 2, 2])
  one.press("2")
  for tab in [one, other] {
    tab.reload()
    expect my_puzzles(tab) == ["One | Best 5, par 5 | A+", "Other | Best 3, par 3 | A+"]
  }
}

test "a puzzle that couldn't be saved isn't said to be kept" {
  set_time_limit(120s)
  tab = open_quick_tab(link_to("Circle", circle()))
  tab.set_storage_full(true)
  tab.click("Keep")
  wait(1s)
  expect not tab.is_visible("It's kept under My puzzles.")
  tab.set_storage_full(false)
  tab.click("Keep")
  wait(1s)
  expect tab.is_visible("It's kept under My puzzles.")
}

test "the switches are part of a kept puzzle and its link, and a tile that was given up isn't" {
  set_time_limit(180s)
  tab = open_quick_tab("/")
  check_draft(tab, "The usual excuse", usual_excuse())
  tab.click("Keep")
  tab.click("Play")
  win(tab, [1, 2, 2])
  tab.click("Back to the maker")
  tab.click(switch_of(2))
  expect run_check(tab) == "Par is 3."
  tab.click("Keep")
  both: List<Text> = ["The usual excuse | Best 3, par 3 | A+", "The usual excuse | Par 3"]
  expect my_puzzles(tab).sorted() == both
  link = copy_link(tab)

  friend = open_quick_tab(link, browser: "friend")
  expect friend.is_visible("Sock is inside the vacuum")
  expect drawn_tiles(friend) == "homework b2, dog d1, vacuum a3, sock a3"
  open_maker(friend)
  friend.click(switch_of(2))
  replace_draft(friend)
  expect switched_on(friend) == [2]

  place(tab, "sock", "c3")
  tab.click(switch_of(2))
  expect run_check(tab) == "Par is 3." and copy_link(tab) == link
  tab.click("Keep")
  tab.reload()
  expect my_puzzles(tab).sorted() == both
  tab.click("Levels")
  tab.click(css(".kept:not(:has(.mark)) strong"))
  wait(1s)
  expect tab.is_visible("Sock is inside the vacuum")
}
