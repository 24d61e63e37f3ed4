// What happens during a move, worked out by comparing its stages.
import ./chase { step_all }
import ./places { Places }
import ./position { Position, pop_out }
import ./routes { Routes }
import ./things { Thing }

pub type Kind = pop | gulp
pub data Event { kind: Kind, eater: Thing, meal: Thing }

// Where everything is after the popping out, after the step, and after the eating.
pub fn stages_of_move(routes: Routes, position: Position, link: Size) -> List<Places> {
  next = position.after(routes, link)
  freed = pop_out(position.places, position.chart.arrows[link])
  [freed, step_all(routes, next.chart, freed), next.places]
}

// These come in the order that they happened.
pub fn events_between(before: Places, after: Places) -> List<Event> {
  only_in(before, after, :pop) + only_in(after, before, :gulp)
}

// An event for each thing that's inside an eater in `one`, and isn't inside it in `other`.
fn only_in(one: Places, other: Places, kind: Kind) -> List<Event> {
  var found = List<Event>()
  for eater in Thing.all {
    for meal in one.contents(eater) {
      if other.holder(meal) != eater { found.push(Event { kind, eater, meal }) }
    }
  }

  found
}
