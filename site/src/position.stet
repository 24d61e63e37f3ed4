// A moment in the game, and the move that leads to the next one.
import ./chart { Arrow, Chart }
import ./chase { distance_to_meal, nearest_meal, place_after_step, step_all }
import ./house { House }
import ./places { Place, Places, same_places_have_same_tiles }
import ./routes { Routes }
import ./things { Thing }

part proofs/position

pub type Position { pub readonly chart: Chart, pub readonly places: Places }
  claim only_holds_meals(@chart, @places)

// A thing is only ever inside something that the chart lets eat it.
spec fn only_holds_meals(chart: Chart, places: Places) -> Bool {
  every thing: Thing {
    if places.holder(thing) is some(holder) { chart.lets_eat(holder, thing) }
  }
}

pub fn Position.new(chart: Chart, places: Places) -> Position {
  // This doesn't call lets_eat, which keeps the prover from reading the levels' constant.
  require Thing.all.all(thing => {
    places.holder(thing) is none
      or chart.arrows.any(arrow => arrow.meal == thing and places.holder(thing) == arrow.eater)
  })

  Position { chart, places }
}

// It doesn't count if the homework is inside something. The teacher won't accept a dog.
pub fn Position.is_won(self, house: House) -> Bool {
  claim result == (@places.get(:homework) == Place.floor(house.doormat))

  @places.floor_tile(:homework) == house.doormat
}

// One move: an arrow turns around, whatever it held in pops out, everything steps, and then eats.
pub fn Position.after(self, routes: Routes, index: Size) -> Position {
  require index < @chart.arrows.size
  spec arrow = @chart.arrows[index]
  spec freed = pop_out(@places, arrow)
  spec stepped = step_all(routes, result.chart, freed)

  // Exactly one arrow is reversed.
  claim result.chart.arrows == @chart.arrows.with_item_at(index, arrow.reversed())

  // Nothing leaves the house, and nothing new appears.
  claim every thing: Thing {
    (result.places.get(thing) is none) == (@places.get(thing) is none)
  }

  // They stay in one order, which the chart's seats and the animation go by.
  claim result.places.things() == @places.things()

  // A swallowed thing stays inside its eater, unless theirs is the arrow that turned back.
  claim every meal: Thing {
    if @places.holder(meal) is some(eater) {
      (result.places.holder(meal) == eater) == (arrow != Arrow { eater, meal })
    }
  }

  // Whatever ends up on the floor has taken its step, going by the new chart.
  claim every thing: Thing {
    if result.places.holder(thing) is none {
      result.places.get(thing) == place_after_step(routes, result.chart, freed, thing)
    }
  }

  // Only a thing that met its eater is swallowed, and none that did is left on the floor with it.
  claim is_fairly_fed(result.chart, freed, stepped, result.places)
  claim every eater: Thing { has_finished(result.chart, freed, result.places, eater) }

  // Things eat in pecking order, so a meal that two reach together goes to the earlier.
  claim every eater: Thing {
    had_its_turn(result.chart, freed, stepped, result.places, eater)
  }

  var chart = copy @chart
  chart.reverse(index)
  before = pop_out(@places, @chart.arrows[index])
  Position { chart, places: feed_all(chart, before, step_all(routes, chart, before)) }
}

// If the arrow's meal is inside its eater, it lands on the floor there, however deep the eater is.
pub fn pop_out(places: Places, arrow: Arrow) -> Places {
  claim every thing: Thing {
    if thing == arrow.meal and places.holder(thing) == arrow.eater {
      result.floor_tile(thing) is some(tile) and places.tile_under(thing) == tile
    } else {
      result.get(thing) == places.get(thing)
    }
  }

  claim result.things() == places.things()

  var next = copy places
  if places.holder(arrow.meal) == arrow.eater and places.tile_under(arrow.meal) is some(tile) {
    next.put_on_floor(arrow.meal, tile)
  }

  next
}

// Two things on the floor meet if they're on one tile, or ran head-on into each other's tiles.
fn have_met(before: Places, now: Places, one: Thing, other: Thing) -> Bool {
  claim result
    == (now.get(one) is some(:floor(_))
      and now.get(other) is some(:floor(_))
      and (now.get(one) == now.get(other)
        or (now.get(one), now.get(other)) == (before.get(other), before.get(one))))

  here = now.floor_tile(one) else return false
  there = now.floor_tile(other) else return false
  here == there or (before.floor_tile(one) == there and before.floor_tile(other) == here)
}

// Each thing is where it stepped, unless it was swallowed by something that met it and may eat it.
pub spec fn is_fairly_fed(chart: Chart, before: Places, stepped: Places, fed: Places) -> Bool {
  every meal: Thing {
    fed.get(meal) == stepped.get(meal)
      or (fed.holder(meal) is some(eater)
        and chart.lets_eat(eater, meal)
        and have_met(before, stepped, eater, meal))
  }
}

// The eater has left no meal on the floor that it met.
spec fn has_finished(chart: Chart, before: Places, fed: Places, eater: Thing) -> Bool {
  every meal: Thing {
    not (chart.lets_eat(eater, meal) and have_met(before, fed, eater, meal))
  }
}

// An eater that's swallowed by one that's earlier in pecking order eats nothing on this move. Any
// other gets each meal that it met, unless an earlier one has.
spec fn had_its_turn(
  chart: Chart,
  before: Places,
  stepped: Places,
  fed: Places,
  eater: Thing,
) -> Bool {
  every meal: Thing {
    if fed.holder(eater) is some(captor) and Int(captor) < Int(eater) {
      if fed.holder(meal) == eater { stepped.holder(meal) == eater }
    } else if chart.lets_eat(eater, meal) and have_met(before, stepped, eater, meal) {
      fed.holder(meal) is some(winner) and Int(winner) <= Int(eater)
    }
  }
}

// Things eat in pecking order, and one that has been swallowed misses its turn.
fn feed_all(chart: Chart, before: Places, stepped: Places) -> Places {
  claim is_fairly_fed(chart, before, stepped, result)
  claim every eater: Thing { has_finished(chart, before, result, eater) }
  claim every eater: Thing { had_its_turn(chart, before, stepped, result, eater) }
  claim result.things() == stepped.things()

  var fed = copy stepped
  for at, eater in Thing.all {
    invariant is_fairly_fed(chart, before, stepped, fed)
    invariant every earlier: Thing {
      if Int(earlier) < at { has_finished(chart, before, fed, earlier) }
    }

    invariant every earlier: Thing {
      if Int(earlier) < at { had_its_turn(chart, before, stepped, fed, earlier) }
    }

    invariant every meal: Thing {
      fed.get(meal) == stepped.get(meal) or (fed.holder(meal) is some(winner) and Int(winner) < at)
    }

    feed(chart, before, edit fed, eater)
  }

  fed
}

fn feed(chart: Chart, before: Places, edit fed: Places, eater: Thing) {
  claim is_fairly_fed(chart, before, old fed, fed) and has_finished(chart, before, fed, eater)
  claim every meal: Thing {
    fed.get(meal) == (old fed).get(meal) or fed.holder(meal) == eater
  }

  claim fed.things() == (old fed).things()

  for at, arrow in chart.arrows {
    invariant is_fairly_fed(chart, before, old fed, fed)
    invariant every meal: Thing {
      fed.get(meal) == (old fed).get(meal) or fed.holder(meal) == eater
    }

    invariant every done in chart.arrows[..at] {
      not (done.eater == eater and have_met(before, fed, eater, done.meal))
    }

    if arrow.eater == eater and have_met(before, fed, eater, arrow.meal) {
      fed.swallow(eater, arrow.meal)
    }
  }
}

pub spec fn Position.is_same_as(self, other: Position) -> Bool {
  @chart.arrows == other.chart.arrows and @places.is_same_as(other.places)
}

// The same things are in the house and the same pairs are joined, as they are all through a game.
pub spec fn Position.is_same_game(self, other: Position) -> Bool {
  @chart.arrows.size == other.chart.arrows.size
    and every index, arrow in @chart.arrows {
      other.chart.arrows[index] == arrow or other.chart.arrows[index] == arrow.reversed()
    }
    and every thing: Thing {
      (@places.get(thing) is none) == (other.places.get(thing) is none)
    }
}

// A move depends on the chart and on where things are, and not on how they came to be so.
pub proof fn same_positions_move_alike(
  routes: Routes,
  one: Position,
  other: Position,
  index: Size,
) {
  require one.is_same_as(other) and index < one.chart.arrows.size
  claim one.after(routes, index).is_same_as(other.after(routes, index))

  arrow = one.chart.arrows[index]
  same_places_have_same_tiles(one.places, other.places, arrow.meal)
  (freed, other_freed) = (pop_out(one.places, arrow), pop_out(other.places, arrow))
  (next, other_next) = (one.after(routes, index), other.after(routes, index))
  prove next.chart == other_next.chart
  chart = next.chart
  same_places_step_alike(routes, chart, freed, other_freed)
  (stepped, other_stepped) = (step_all(routes, chart, freed), step_all(routes, chart, other_freed))
  same_places_feed_alike(
    chart, freed, other_freed, stepped, other_stepped, next.places, other_next.places,
    Thing.all.size,
  )
}
