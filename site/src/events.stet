// What happens during a move, worked out by comparing its stages.
import ./chase { place_after_step, step_all }
import ./places { Places }
import ./position { Position, is_fairly_fed, pop_out }
import ./routes { Routes }
import ./things { Thing }

pub type Kind = pop | gulp
pub data Event { kind: Kind, eater: Thing, meal: Thing }

// Where everything is after the popping out, after the step, and after the eating.
pub fn stages_of_move(routes: Routes, position: Position, index: Size) -> List<Places> {
  require index < position.chart.arrows.size
  spec moved = position.after(routes, index)

  // The last stage is the move's own result, and each lists the same things in the same order.
  claim result.size == 3 and identical(result[2], moved.places)
  claim every stage in result { stage.things() == position.places.things() }

  // At first, only the reversed arrow's meal comes out, and it doesn't leave its tile.
  claim every thing: Thing {
    if position.places.holder(thing) is some(eater) and moved.places.holder(thing) != eater {
      result[0].floor_tile(thing) == position.places.tile_under(thing)
    } else {
      result[0].get(thing) == position.places.get(thing)
    }
  }

  // Then everything steps, and nothing is swallowed yet.
  claim every thing: Thing {
    result[1].get(thing) == place_after_step(routes, moved.chart, result[0], thing)
      and result[1].holder(thing) == result[0].holder(thing)
  }

  // Last, nothing moves except into an eater that it has met.
  claim is_fairly_fed(moved.chart, result[0], result[1], result[2])

  next = position.after(routes, index)
  freed = pop_out(position.places, position.chart.arrows[index])
  [freed, step_all(routes, next.chart, freed), next.places]
}

// The meals that a game starts with, as if they had just happened: the deepest first, and then by
// arrow number.
pub fn opening_events(start: Position) -> List<Event> {
  claim every event: Event {
    result.has(event) == (event.kind == :gulp and start.places.holder(event.meal) == event.eater)
  }

  claim every later in 1..result.size {
    start.places.depth(result[later - 1].meal) >= start.places.depth(result[later].meal)
  }

  eaten = start.chart.arrows.filter(arrow => start.places.holder(arrow.meal) == arrow.eater)
  gulps = eaten.map(arrow => Event { kind: :gulp, eater: arrow.eater, meal: arrow.meal })
  gulps.sorted_by(gulp => -start.places.depth(gulp.meal))
}

// These come in the order that they happened.
pub fn events_between(before: Places, after: Places) -> List<Event> {
  claim every event: Event {
    result.has(event) == match event.kind {
      :pop => before.holder(event.meal) == event.eater and after.holder(event.meal) != event.eater
      :gulp => before.holder(event.meal) != event.eater and after.holder(event.meal) == event.eater
    }
  }

  only_in(before, after, :pop) + only_in(after, before, :gulp)
}

// An event for each thing that's inside an eater in `one`, and isn't inside it in `other`.
fn only_in(one: Places, other: Places, kind: Kind) -> List<Event> {
  claim every event: Event { result.has(event) == is_only_in(one, other, kind, event) }

  var found = List<Event>()
  for done, eater in Thing.all {
    meals = one.contents(eater)
    for at, meal in meals {
      invariant every event: Event {
        found.has(event)
          == (is_only_in(one, other, kind, event)
            and (Int(event.eater) < done or (event.eater == eater and meals[..at].has(event.meal))))
      }

      if other.holder(meal) != eater { found.push(Event { kind, eater, meal }) }
    }
  }

  found
}

spec fn is_only_in(one: Places, other: Places, kind: Kind, event: Event) -> Bool {
  event.kind == kind
    and one.holder(event.meal) == event.eater
    and other.holder(event.meal) != event.eater
}

// The animation announces the pops and gulps that the chalkboard foretold, and no others.
pub proof fn stages_show_the_moves_events(
  routes: Routes,
  position: Position,
  index: Size,
  event: Event,
) {
  require index < position.chart.arrows.size

  spec stages = stages_of_move(routes, position, index)
  claim events_between(position.places, position.after(routes, index).places).has(event)
    == (events_between(position.places, stages[0]).has(event)
      or events_between(stages[0], stages[1]).has(event)
      or events_between(stages[1], stages[2]).has(event))
}
