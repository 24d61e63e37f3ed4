// The changes that the maker can make to a layout, and why one is refused.
import ./chart { Arrow }
import ./homes { Home }
import ./house { Tile }
import ./layout { Fault, Layout, Spot, max_arrows, may_start_on, misfit, same_meals_are_as_deep }
import ./narration { sentence, the }
import ./things { Thing }

pub type Change =
  | choose_home(Home)
  | place(Thing, Tile)
  | remove(Thing)
  | add_arrow(Arrow)
  | turn_arrow(index: Size)
  | remove_arrow(index: Size)
  | set_eaten(index: Size, is_on: Bool)

pub fn changed(layout: Layout, change: Change) -> Layout {
  // A change is made unless its outcome would break a rule, or it gives a meal a second eater.
  claim succeeds == (proposed(layout, change).obeys_rules() and not eats_twice(layout, change))
  claim if succeeds { result == proposed(layout, change) }

  // Whatever is in a draft, any house can be chosen.
  claim if layout.obeys_rules() and change is :choose_home(_) { succeeds }

  // No change loses a thing that wasn't removed, and a switch never moves another switch.
  claim if succeeds {
    every thing: Thing {
      if result.spot(thing) == :absent { layout.spot(thing) == :absent or change == :remove(thing) }
    }
  }

  claim if succeeds and change is :set_eaten(index, is_on) {
    every other, arrow in result.arrows {
      result.is_already_eaten(arrow)
        == if other == index { is_on } else { layout.is_already_eaten(arrow) }
    }
  }

  if change is :set_eaten(index, true) {
    Arrow { eater, meal } = layout.arrows[index]
    if layout.spot(meal) is :inside(holder) and holder != eater {
      fail Fault.eaten_by_another(Arrow { eater: holder, meal })
    }
  }

  next = proposed(layout, change)
  if change is :choose_home(_) {
    prove every thing: Thing {
      if layout.is_at_most_deep(thing, 7) { next.is_at_most_deep(thing, 7) }
    } by {
      same_meals_are_as_deep(layout, next, thing, 7)
    }
  }

  if next.fault() is some(fault) { fail fault }
  next
}

fn proposed(layout: Layout, change: Change) -> Layout {
  claim result.home == if change is :choose_home(home) { home } else { layout.home }
  claim every thing: Thing {
    result.spot(thing) == match change {
      :place(moved, tile) if moved == thing => Spot.placed(tile)
      :remove(gone) if gone == thing => Spot.absent
      :choose_home(home) if is_turned_out(layout, home, thing) => Spot.waiting
      :set_eaten(index, true) if layout.arrows[index].meal == thing =>
        Spot.inside(layout.arrows[index].eater)
      _ if is_let_out(layout, change, thing) => Spot.waiting
      else => layout.spot(thing)
    }
  }

  claim match change {
    :choose_home(_) | :place(_, _) | :set_eaten(_, _) => result.arrows == layout.arrows
    :remove(gone) =>
      result.arrows == layout.arrows.filter(it => it.eater != gone and it.meal != gone)
    :add_arrow(arrow) => result.arrows == layout.arrows + [arrow]
    :turn_arrow(index) =>
      result.arrows == layout.arrows.with_item_at(index, layout.arrows[index].reversed())
    :remove_arrow(index) => result.arrows == layout.arrows.without(index)
  }

  var next = copy layout
  match change {
    :choose_home(home) => {
      next.home = home
      for thing in Thing.all {
        if layout.spot(thing) is :placed(tile) and misfit(home.house(), thing, tile) is not none {
          next.spots[Int(thing)] = :waiting
        }
      }
    }
    :place(thing, tile) => next.spots[Int(thing)] = :placed(tile)
    :remove(thing) => {
      for meal in Thing.all { switch_off(edit next, Arrow { eater: thing, meal }) }
      next.spots[Int(thing)] = :absent
      next.arrows.retain(arrow => arrow.eater != thing and arrow.meal != thing)
    }
    :add_arrow(arrow) => next.arrows.push(arrow)
    :turn_arrow(index) => {
      switch_off(edit next, layout.arrows[index])
      next.arrows[index] = layout.arrows[index].reversed()
    }
    :remove_arrow(index) => {
      switch_off(edit next, layout.arrows[index])
      _ = next.arrows.remove(index)
    }
    :set_eaten(index, true) =>
      next.spots[Int(layout.arrows[index].meal)] = :inside(layout.arrows[index].eater)
    :set_eaten(index, false) => switch_off(edit next, layout.arrows[index])
  }

  next
}

fn switch_off(edit layout: Layout, arrow: Arrow) {
  if layout.is_already_eaten(arrow) { layout.spots[Int(arrow.meal)] = :waiting }
}

spec fn eats_twice(layout: Layout, change: Change) -> Bool {
  change is :set_eaten(index, true)
    and layout.spot(layout.arrows[index].meal) is :inside(holder)
    and holder != layout.arrows[index].eater
}

// The thing is already eaten, and the change takes away its eater, its arrow or its switch.
spec fn is_let_out(layout: Layout, change: Change, thing: Thing) -> Bool {
  layout.spot(thing) is :inside(eater) and match change {
    :remove(gone) => gone == eater
    :turn_arrow(index) | :remove_arrow(index) | :set_eaten(index, false) => layout.arrows[index]
      == Arrow { eater, meal: thing }
    else => false
  }
}

spec fn is_turned_out(layout: Layout, home: Home, thing: Thing) -> Bool {
  layout.spot(thing) is :placed(tile) and not may_start_on(home.house(), thing, tile)
}

pub fn reason_for(fault: Fault) -> Text {
  sentence(match fault {
    :missing(thing) => "{the(thing)} is in every puzzle"
    :outdoors => "that's outside the house"
    :on_furniture => "nothing can start on the furniture"
    :in_puddle(thing) => "{the(thing)} won't step in a puddle"
    :on_mat => "the homework can't start on the mat"
    :tile_taken => "that tile is taken"
    :not_a_meal(arrow) => "{the(arrow.eater)} doesn't eat {the(arrow.meal)}"
    :inside_itself => "nothing can end up inside itself"
    :eaten_by_another(arrow) => "{the(arrow.meal)} is already inside {the(arrow.eater)}"
    :usual_arrow_changed => "arrows 1 and 2 are fixed"
    :too_many_arrows => "there's only room for {max_arrows} arrows"
    :eats_itself => "nothing can eat itself"
    :stranger(thing) => "{the(thing)} isn't in the house"
    :joined_twice(arrow) => "{the(arrow.eater)} and {the(arrow.meal)} already share an arrow"
    :homework_eats => "the homework starts by eating nothing"
  })
}
