import random { Rng }

import ./blueprint { tile_named }
import ./examples { circle, full_house, usual_excuse }
import ./house { tile_count }
import ./layout { layout_of }

test "after a change of house, only what no longer fits is waiting, and it goes on waiting" {
  flooded = changed(circle(), :choose_home(:flooded_house))
  expect flooded.waiting() == [:vacuum] and flooded.start() is none
  expect flooded.arrows == circle().arrows and flooded.spot(:dog) == circle().spot(:dog)
  expect changed(flooded, :choose_home(:cottage)).waiting() == [:vacuum]
  expect changed(flooded, :place(:vacuum, tile_named("b2"))).start() is not none

  // The cat and the sandwich are outdoors, and in the bungalow the mat is on c1.
  expect changed(full_house(), :choose_home(:cottage)).waiting() == [:cat, :sandwich]
  expect changed(usual_excuse(homework: "c1"), :choose_home(:bungalow)).waiting() == [:homework]
}

test "removing a thing removes its arrows, and the rest stay in order" {
  arrows = full_house().arrows
  without_duck = changed(full_house(), :remove(:duck))
  expect without_duck.arrows == arrows[..2] + arrows[5..] and without_duck.cast().size == 7
}

test "an arrow is turned or removed where it is, unless that breaks a rule" {
  arrows = full_house().arrows
  expect changed(full_house(), :turn_arrow(3)).arrows
    == arrows[..3] + [Arrow { eater: :duck, meal: :cat }] + arrows[4..]
  expect changed(full_house(), :remove_arrow(2)).arrows == arrows[..2] + arrows[3..]
  expect changed(full_house(), :turn_arrow(6)) fails Fault.homework_eats
  expect changed(full_house(), :turn_arrow(each(0, 1))) fails Fault.usual_arrow_changed
  expect changed(full_house(), :remove_arrow(each(0, 1))) fails Fault.usual_arrow_changed
  expect changed(
    full_house(),
    :add_arrow(Arrow { eater: :cat, meal: :dog }),
  ) fails Fault.too_many_arrows
}

fn random_change(edit rng: Rng, layout: Layout) -> Change {
  (one, other) = (Thing.all[rng.below(8)], Thing.all[rng.below(8)])
  match rng.below(12) {
    0 => :choose_home(Home.all[rng.below(6)])
    1 => :remove(one)
    2 => :turn_arrow(rng.below(layout.arrows.size))
    3 => :remove_arrow(rng.below(layout.arrows.size))
    4..=7 => :add_arrow(Arrow { eater: one, meal: other })
    else => :place(one, rng.below(tile_count))
  }
}

test "after any changes, a layout with nothing waiting has a start that reads back" (seed: u32) {
  var rng = random.new(seed), layout = usual_excuse()
  for _ in 0..100 {
    layout = changed(layout, random_change(edit rng, layout)) catch fault {
      expect not reason_for(fault).is_empty()
      continue
    }

    if layout.waiting().is_empty() {
      start = layout.start() else panic("it has no start")
      expect layout_of(layout.home.house(), start) == layout
        and not start.is_won(layout.home.house())
    }
  }
}
