// The whole route of each chase, for showing the player what everything has in mind.
import ./chart { Chart }
import ./chase { distance_to_meal, nearest_meal }
import ./events { stages_of_move }
import ./house { Tile }
import ./places { Places }
import ./position { Position, pop_out }
import ./routes { Routes }
import ./things { Thing }

// The route begins with the eater's tile, and ends with the meal's.
pub data Pursuit { key eater: Thing, meal: Thing, route: List<Tile> }

pub fn pursuits_in(routes: Routes, position: Position) -> List<Pursuit> {
  claim shows_every_chase(routes, position.chart, position.places, result)

  all_pursuits(routes, position.chart, position.places)
}

// The routes that things would set off on, if this arrow were reversed.
pub fn pursuits_if_reversed(routes: Routes, position: Position, index: Size) -> List<Pursuit> {
  require index < position.chart.arrows.size
  spec moved = position.after(routes, index)
  spec stages = stages_of_move(routes, position, index)
  claim shows_every_chase(routes, moved.chart, stages[0], result)

  // A thing is then seen to take its trail's first step, and ends there unless it's swallowed.
  claim every pursuit in result {
    stages[1].floor_tile(pursuit.eater) == pursuit.route[min(1, pursuit.route.size - 1)]
      and (moved.places.get(pursuit.eater) == stages[1].get(pursuit.eater)
        or moved.places.holder(pursuit.eater) is not none)
  }

  // A thing with no trail doesn't leave its tile on foot.
  claim every thing: Thing {
    if moved.places.floor_tile(thing) is some(tile) and position.places.tile_under(thing) != tile {
      any pursuit in result { pursuit.eater == thing }
    }
  }

  chart = position.after(routes, index).chart
  freed = pop_out(position.places, position.chart.arrows[index])
  all_pursuits(routes, chart, freed)
}

spec fn shows_every_chase(
  routes: Routes,
  chart: Chart,
  places: Places,
  pursuits: [Pursuit],
) -> Bool {
  every pursuit in pursuits { is_true_chase(routes, chart, places, pursuit) }
    and every eater: Thing {
      if nearest_meal(routes, chart, places, eater) is not none {
        any pursuit in pursuits { pursuit.eater == eater }
      }
    }
}

// It leads to the eater's nearest meal, by the steps that it would take if the meal stood still.
spec fn is_true_chase(routes: Routes, chart: Chart, places: Places, pursuit: Pursuit) -> Bool {
  Pursuit { eater, meal, route } = pursuit
  nearest_meal(routes, chart, places, eater) == meal
    and distance_to_meal(routes, chart, places, eater, meal) == route.size - 1
    and route.first() == places.floor_tile(eater)
    and places.floor_tile(meal) is some(goal)
    and route.last() == goal
    and every at in 1..route.size { route[at] == routes.step_toward(eater, route[at - 1], goal) }
}

fn all_pursuits(routes: Routes, chart: Chart, places: Places) -> List<Pursuit> {
  claim shows_every_chase(routes, chart, places, result)

  Thing.all.filter_map(eater => pursuit_of(routes, chart, places, eater))
}

fn pursuit_of(routes: Routes, chart: Chart, places: Places, eater: Thing) -> Pursuit? {
  claim if result is some(pursuit) {
    pursuit.eater == eater and is_true_chase(routes, chart, places, pursuit)
  } else {
    nearest_meal(routes, chart, places, eater) is none
  }

  meal = try nearest_meal(routes, chart, places, eater)
  goal = try places.floor_tile(meal)
  var tile = try places.floor_tile(eater)
  var route: List<Tile> = [tile]
  while tile != goal {
    invariant route.first() == places.floor_tile(eater) and route.last() == tile
    invariant routes.distance(eater, tile, goal) is some(left)
      and distance_to_meal(routes, chart, places, eater, meal) == left + route.size - 1
    invariant every at in 1..route.size {
      route[at] == routes.step_toward(eater, route[at - 1], goal)
    }

    tile = routes.step_toward(eater, tile, goal)
    route.push(tile)
  }

  Pursuit { eater, meal, route }
}
