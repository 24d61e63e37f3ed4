// The whole route of each chase, for showing the player what everything has in mind.
import ./chart { Chart }
import ./chase { nearest_meal }
import ./house { Tile }
import ./places { Places }
import ./position { Position, pop_out }
import ./routes { Routes }
import ./things { Thing }

// The route begins with the eater's tile, and ends with the meal's.
pub data Pursuit { key eater: Thing, meal: Thing, route: List<Tile> }

pub fn pursuits_in(routes: Routes, position: Position) -> List<Pursuit> {
  Thing.all.filter_map(eater => pursuit_of(routes, position.chart, position.places, eater))
}

// The routes that things would set off on, if this link were reversed.
pub fn pursuits_if_reversed(routes: Routes, position: Position, link: Size) -> List<Pursuit> {
  chart = position.after(routes, link).chart
  freed = pop_out(position.places, position.chart.arrows[link])
  Thing.all.filter_map(eater => pursuit_of(routes, chart, freed, eater))
}

fn pursuit_of(routes: Routes, chart: Chart, places: Places, eater: Thing) -> Pursuit? {
  meal = try nearest_meal(routes, chart, places, eater)
  goal = try places.floor_tile(meal)
  var tile = try places.floor_tile(eater)
  var route: List<Tile> = [tile]
  while tile != goal {
    tile = routes.step_toward(eater, tile, goal)
    route.push(tile)
  }

  Pursuit { eater, meal, route }
}
