// What each thing chases, and the step that it takes.
import ./chart { Chart }
import ./places { Place, Places }
import ./routes { Routes, can_walk }
import ./things { Thing }

// This is none unless the chart allows the meal, both are on the floor, and there's a way to it.
pub fn distance_to_meal(
  routes: Routes,
  chart: Chart,
  places: Places,
  eater: Thing,
  meal: Thing,
) -> Size? {
  claim every steps: Size {
    (result is some(least) and least <= steps)
      == (chart.lets_eat(eater, meal)
        and places.get(eater) is some(:floor(start))
        and places.get(meal) is some(:floor(end))
        and can_walk(routes.house, eater, start, end, steps))
  }

  from = try places.floor_tile(eater)
  goal = try places.floor_tile(meal)
  if chart.lets_eat(eater, meal) { routes.distance(eater, from, goal) } else { none }
}

pub fn nearest_meal(routes: Routes, chart: Chart, places: Places, eater: Thing) -> Thing? {
  // It only chases what the chart lets it eat, and what it can reach.
  claim if result is some(meal) {
    chart.lets_eat(eater, meal) and distance_to_meal(routes, chart, places, eater, meal) is not none
  }

  // If any meal is in reach, it chases one that's nearer, or as near and no later in pecking order.
  claim every other: Thing {
    if distance_to_meal(routes, chart, places, eater, other) is some(far) {
      result is some(meal)
        and distance_to_meal(routes, chart, places, eater, meal) is some(near)
        and (near < far or (near == far and Int(meal) <= Int(other)))
    }
  }

  var nearest: Thing? = none, least: Size = 0
  for at, meal in Thing.all {
    invariant if nearest is some(best) {
      Int(best) < at and distance_to_meal(routes, chart, places, eater, best) == least
    }

    invariant every other: Thing {
      if Int(other) < at and distance_to_meal(routes, chart, places, eater, other) is some(far) {
        nearest is some(best) and (least < far or (least == far and Int(best) <= Int(other)))
      }
    }

    distance = distance_to_meal(routes, chart, places, eater, meal) else continue
    if nearest is none or distance < least { (nearest, least) = (meal, distance) }
  }

  nearest
}

// Where a thing is after its step. One that's swallowed, or has nothing to chase, stays as it is.
pub fn place_after_step(routes: Routes, chart: Chart, places: Places, thing: Thing) -> Place? {
  // A chaser ends up one step nearer to its meal's tile, unless it's there already.
  claim if nearest_meal(routes, chart, places, thing) is some(meal) {
    distance_to_meal(routes, chart, places, thing, meal) is some(steps)
      and places.floor_tile(meal) is some(goal)
      and result is some(:floor(to))
      and routes.distance(thing, to, goal) == max(steps - 1, 0)
  } else {
    result == places.get(thing)
  }

  // It gets there by one step that the house allows, which is the first of any that are as good.
  claim if nearest_meal(routes, chart, places, thing) is some(meal) {
    places.floor_tile(thing) is some(from)
      and places.floor_tile(meal) is some(goal)
      and result == Place.floor(routes.step_toward(thing, from, goal))
  }

  from = places.floor_tile(thing) else return places.get(thing)
  meal = nearest_meal(routes, chart, places, thing) else return places.get(thing)
  goal = places.floor_tile(meal) else panic("a meal that's being chased is on the floor")
  Place.floor(routes.step_toward(thing, from, goal))
}

// Everything steps at once, so each aims at where its meal was.
pub fn step_all(routes: Routes, chart: Chart, places: Places) -> Places {
  claim every thing: Thing {
    result.get(thing) == place_after_step(routes, chart, places, thing)
  }

  claim every thing: Thing { result.holder(thing) == places.holder(thing) }
  claim result.things() == places.things()

  var next = copy places
  for at, thing in Thing.all {
    invariant every other: Thing {
      next.get(other)
        == if Int(other) < at {
          place_after_step(routes, chart, places, other)
        } else {
          places.get(other)
        }
    }

    if place_after_step(routes, chart, places, thing) is some(:floor(tile)) {
      next.put_on_floor(thing, tile)
    }
  }

  next
}
