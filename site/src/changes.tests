import random { Rng }

import ./blueprint { tile_named }
import ./examples { circle, food_chain, full_house, usual_excuse, with_eaten }
import ./house { tile_count }
import ./layout { layout_of }

test "after a change of house, only what no longer fits is waiting, and it goes on waiting" {
  flooded = changed(circle(), :choose_home(:flooded_house))
  expect flooded.waiting() == [:vacuum] and flooded.start() is none
  expect flooded.arrows == circle().arrows and flooded.spot(:dog) == circle().spot(:dog)
  expect changed(flooded, :choose_home(:cottage)).waiting() == [:vacuum]
  expect changed(flooded, :place(:vacuum, tile_named("b2"))).start() is not none

  // The cat and the sandwich are outdoors, and in the bungalow the mat is on c1.
  expect changed(full_house(), :choose_home(:cottage)).waiting() == [:cat, :sandwich]
  expect changed(usual_excuse(homework: "c1"), :choose_home(:bungalow)).waiting() == [:homework]
}

test "removing a thing removes its arrows, and the rest stay in order" {
  arrows = full_house().arrows
  without_duck = changed(full_house(), :remove(:duck))
  expect without_duck.arrows == arrows[..2] + arrows[5..] and without_duck.cast().size == 7
}

test "an arrow is turned or removed where it is, unless that breaks a rule" {
  arrows = full_house().arrows
  expect changed(full_house(), :turn_arrow(3)).arrows
    == arrows[..3] + [Arrow { eater: :duck, meal: :cat }] + arrows[4..]
  expect changed(full_house(), :remove_arrow(2)).arrows == arrows[..2] + arrows[3..]
  expect changed(full_house(), :turn_arrow(6)) fails Fault.homework_eats
  expect changed(full_house(), :turn_arrow(each(0, 1))) fails Fault.usual_arrow_changed
  expect changed(full_house(), :remove_arrow(each(0, 1))) fails Fault.usual_arrow_changed
  expect changed(
    full_house(),
    :add_arrow(Arrow { eater: :cat, meal: :dog }),
  ) fails Fault.too_many_arrows
}

test "a meal that's switched on gives up its tile, and waits once it's switched off" {
  eaten = changed(usual_excuse(), :set_eaten(0, true))
  expect eaten == with_eaten(usual_excuse(), [1]) and eaten.thing_on(tile_named("b2")) is none
  expect changed(usual_excuse(homework: "e3"), :set_eaten(0, true)) == eaten
  expect changed(eaten, :set_eaten(0, true)) == eaten
  expect changed(eaten, :set_eaten(1, false)) == eaten
  expect changed(eaten, :set_eaten(0, false)).waiting() == [:homework]
  expect changed(eaten, :place(:homework, tile_named("b2"))) == usual_excuse()
  expect changed(eaten, :place(:homework, tile_named("d1"))) fails Fault.tile_taken
}

test "a meal that's let out waits with whatever it holds" {
  // The sock is in the vacuum, in the duck, in Grandpa.
  pile = with_eaten(food_chain(), [2, 3, 5])
  ways: List<Change> = [:set_eaten(2, false), :turn_arrow(2), :remove_arrow(2), :remove(:duck)]
  for change in ways {
    next = changed(pile, change)
    expect next.waiting() == [:vacuum] and next.spot(:sock) == :inside(:vacuum)
  }
}

test "a meal isn't let out by an arrow that didn't eat it, or by a change of house" {
  eaten = with_eaten(food_chain(), [1])
  ways: List<Change> = [
    :set_eaten(8, false), :remove_arrow(8), :remove(:sandwich), :choose_home(:cottage),
  ]
  for change in ways {
    expect changed(eaten, change).spot(:homework) == :inside(:dog)
  }
}

test "a switch is refused if it gives a meal a second eater, or closes a circle" {
  expect changed(with_eaten(food_chain(), [1]), :set_eaten(8, true)) fails Fault.eaten_by_another(
    Arrow { eater: :dog, meal: :homework }
  )
  expect changed(with_eaten(circle(), [2, 3]), :set_eaten(3, true)) fails Fault.inside_itself
}

fn random_change(edit rng: Rng, layout: Layout) -> Change {
  (one, other) = (Thing.all[rng.below(8)], Thing.all[rng.below(8)])
  match rng.below(16) {
    0 => :choose_home(Home.all[rng.below(6)])
    1 => :remove(one)
    2 => :turn_arrow(rng.below(layout.arrows.size))
    3 => :remove_arrow(rng.below(layout.arrows.size))
    4..=7 => :add_arrow(Arrow { eater: one, meal: other })
    8..=11 => :set_eaten(rng.below(layout.arrows.size), rng.below(4) > 0)
    else => :place(one, rng.below(tile_count))
  }
}

test "after any changes, a layout with nothing waiting has a start that reads back" (seed: u32) {
  var rng = random.new(seed), layout = usual_excuse()
  for _ in 0..100 {
    layout = changed(layout, random_change(edit rng, layout)) catch fault {
      expect not reason_for(fault).is_empty()
      continue
    }

    if layout.waiting().is_empty() {
      start = layout.start() else panic("it has no start")
      expect layout_of(layout.home, start) == layout and not start.is_won(layout.home.house())
    }
  }
}
