import json
import random
import test_tabs { css, open_tab, wait }

import ./blueprint { tile_named }
import ./grades { Marks }
import ./helpers { choose_level, drawn_on, is_drawn_swallowed, reverse_arrows, tally }
import ./position { Position }
import ./routes { Routes }
import ./term { term }

with test_tabs

test "a click reverses one arrow, and everything takes a step" {
  tab = open_tab("/")
  tab.click("Reverse: Dog eats Homework")
  wait(1s)
  expect tab.is_visible("Reverse: Homework eats Dog")
    and tab.is_visible("Reverse: Vacuum eats Sock")
  expect ["homework", "dog", "vacuum", "sock"].map(thing => drawn_on(tab, thing))
    == ["b1", "d1", "b3", "d3"]
  expect tally(tab) == "1 reversal" and tab.is_visible("Par is 3")
}

test "a swallowed thing is drawn in its eater, until the arrow turns back" {
  tab = open_tab("/")
  reverse_arrows(tab, [2, 2, 2])
  expect is_drawn_swallowed(tab, "homework") and not is_drawn_swallowed(tab, "dog")
  expect drawn_on(tab, "dog") == "b2" and drawn_on(tab, "homework") == "b2"
  reverse_arrows(tab, [1])
  expect is_drawn_swallowed(tab, "dog") and not is_drawn_swallowed(tab, "homework")
}

test "moves can be undone and redone, and so can starting over" {
  tab = open_tab("/")
  expect tab.is_disabled("Undo") and tab.is_disabled("Redo") and tab.is_disabled("Start over")
  reverse_arrows(tab, [1, 2])
  for (button, count, tile) in [
    ("Undo", "1 reversal", "b1"),
    ("Redo", "2 reversals", "c1"),
    ("Start over", "0 reversals", "b2"),
    ("Undo", "2 reversals", "c1"),
  ] {
    tab.click(button)
    wait(1s)
    expect tally(tab) == count and drawn_on(tab, "homework") == tile
  }
}

type Restart = button | shortcut | report_card

test "however a level is started over, Undo leads back through every move" {
  set_time_limit(180s)
  moves: List<Int> = each([1, 2], [1, 2, 2])
  tab = open_tab("/")
  tab.set_frame_rate(4)
  reverse_arrows(tab, moves)
  wait(1s)
  tab.press("escape")
  match each(Restart.all) {
    :button => tab.click("Start over")
    :shortcut => tab.press("r")
    :report_card => choose_level(tab, "The usual excuse")
  }

  expect tally(tab) == "0 reversals"
  for count in reverse 0..=moves.size {
    tab.press("z")
    expect tally(tab) == count.with_noun("reversal", "reversals")
  }
}

test "nothing moves once the homework is handed in" {
  tab = open_tab("/")
  reverse_arrows(tab, [1, 2, 2, 1])
  expect tally(tab) == "3 reversals" and drawn_on(tab, "homework") == "d1"
}

const third_level = term[2]
const cottage_routes = Routes(third_level.home.house())

fn replay(moves: [Size]) -> Position {
  var position = copy third_level.start
  for index in moves { position = position.after(cottage_routes, index) }
  position
}

// A plain model of a game: each version so far is just the list of moves that stand in it.
type Versions { all: List<List<Size>> = [[]], now: Size = 0 }

fn Versions.moves(self) -> List<Size> { @all[@now] }
fn Versions.is_won(self) -> Bool { replay(@moves()).is_won(third_level.home.house()) }

fn Versions.add(edit self, moves: List<Size>) {
  @all = @all[..@now + 1] + [moves]
  @now += 1
}

fn Versions.press(edit self, key: Char) {
  match key {
    'z' => @now = max(@now - 1, 0)
    'y' => @now = min(@now + 1, @all.size - 1)
    'r' => if not @moves().is_empty() { @add([]) }
    else => if not @is_won() { @add(@moves() + [Int(key) - Int('1')]) }
  }
}

fn random_keys(seed: Int) -> Text {
  var rng = random.new(seed)
  List.filled_by(40, _ => ["1", "2", "2", "3", "z", "z", "y", "r"][rng.below(8)]).join("")
}

// 3122 wins at par, and 33313 and 23221 one over, so the first sessions go back and forth over
// wins.
test "the count, the house and the saved result agree with a replay of the moves that stand" {
  set_time_limit(120s)
  session = each(
    "31221zy1rzzz22",
    "3122rr3122zzy1y",
    "33313z2r3122r23221",
    "312zzzzyyyy2r1zz",
    random_keys(1),
    random_keys(2),
    random_keys(3),
  )
  tab = open_tab("/")
  tab.store(:local, "marks", `{"best": {"The usual excuse": 3, "Moving target": 4}}`)
  tab.reload()
  tab.set_frame_rate(4)
  var model = Versions {}
  var best: Map<Text, Size> = Map.of(term[..2], level => (level.title, level.par))
  for key in session.chars {
    tab.press("{key}")
    model.press(key)
    expect tally(tab) == model.moves().size.with_noun("reversal", "reversals")
    if model.is_won() {
      best["Doggy bag"] = min(best.get("Doggy bag") else model.moves().size, model.moves().size)
    }

    expect json.decode<Marks>(tab.stored(:local, "marks") else "").best == best
    expect tab.is_disabled("Undo") == (model.now == 0)
    expect tab.is_disabled("Redo") == (model.now == model.all.size - 1)
    for arrow in replay(model.moves()).chart.arrows {
      expect tab.is_visible("Reverse: {arrow.eater.title} eats {arrow.meal.title}")
    }
  }

  wait(2s)
  places = replay(model.moves()).places
  for thing in places.things() {
    expect tile_named(drawn_on(tab, thing.name)) == places.tile_under(thing)
    expect is_drawn_swallowed(tab, thing.name) == (places.holder(thing) is not none)
  }
}
