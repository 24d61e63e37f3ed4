// The shortest ways through a house.
import ./house { Direction, House, Tile, max_columns, tile_count }
import ./things { Thing }

// This is what "reachable" means: the walker can get to the goal in at most this many steps.
pub spec fn can_walk(house: House, walker: Thing, from: Tile, goal: Tile, steps: Int) -> Bool {
  decreases steps

  if steps <= 0 { return steps == 0 and from == goal }
  from == goal or any direction: Direction {
    house.step(walker, from, direction) is some(next)
      and can_walk(house, walker, next, goal, steps - 1)
  }
}

// How far each tile is from one goal, or none if there's no way from there.
type Distances = [Size?; tile_count]

// No distance is too short: the goal is at 0, and any other tile has a step that gets closer.
spec fn leads_to(house: House, walker: Thing, goal: Tile, distances: Distances) -> Bool {
  distances[goal] == 0 and every from: Tile {
    if from != goal and distances[from] is some(here) {
      any direction: Direction {
        house.step(walker, from, direction) is some(next)
          and distances[next] is some(there)
          and there < here
      }
    }
  }
}

spec fn is_shortcut(
  house: House,
  walker: Thing,
  distances: Distances,
  from: Tile,
  direction: Direction,
) -> Bool {
  house.step(walker, from, direction) is some(next)
    and distances[next] is some(there)
    and not (distances[from] is some(here) and here <= there + 1)
}

// No distance is too long, and none is missing.
spec fn has_no_shortcut(house: House, walker: Thing, distances: Distances) -> Bool {
  every from: Tile {
    every direction: Direction { not is_shortcut(house, walker, distances, from, direction) }
  }
}

// Takes shortcuts until there are none left.
fn measure(house: House, walker: Thing, goal: Tile) -> Distances {
  claim leads_to(house, walker, goal, result) and has_no_shortcut(house, walker, result)

  var distances: Distances = [none; tile_count]
  distances[goal] = 0
  loop {
    var is_settled = true
    for from in 0..tile_count {
      invariant if is_settled {
        every done in 0..from {
          every direction: Direction { not is_shortcut(house, walker, distances, done, direction) }
        }
      }

      if shorter_distance(house, walker, distances, from) is some(shorter) {
        distances[from] = shorter
        is_settled = false
      }
    }

    if is_settled { return distances }
  }
}

fn shorter_distance(house: House, walker: Thing, distances: Distances, from: Tile) -> Size? {
  claim if result is some(shorter) {
    (if distances[from] is some(here) { shorter < here }) and any direction: Direction {
      house.step(walker, from, direction) is some(next)
        and distances[next] is some(there)
        and there < shorter
    }
  } else {
    every direction: Direction { not is_shortcut(house, walker, distances, from, direction) }
  }

  for direction in Direction.all {
    next = house.step(walker, from, direction) else continue
    there = distances[next] else continue
    if not (distances[from] is some(here) and here <= there + 1) { return there + 1 }
  }

  none
}

proof fn distance_is_exact(
  house: House,
  walker: Thing,
  goal: Tile,
  distances: Distances,
  from: Tile,
  steps: Size,
) {
  require leads_to(house, walker, goal, distances) and has_no_shortcut(house, walker, distances)
  claim can_walk(house, walker, from, goal, steps)
    == (distances[from] is some(least) and least <= steps)
  decreases steps

  if steps > 0 {
    prove every next: Tile {
      can_walk(house, walker, next, goal, steps - 1)
        == (distances[next] is some(least) and least <= steps - 1)
    } by {
      distance_is_exact(house, walker, goal, distances, next, steps - 1)
    }
  }
}

// A house, with the distances for every walker and every goal worked out in advance.
pub type Routes { pub readonly house: House, tables: List<List<Distances>> }
  claim @tables.size == Thing.all.size and every by_goal in @tables { by_goal.size == tile_count }
  claim every walker: Thing {
    every goal: Tile {
      leads_to(@house, walker, goal, @tables[Int(walker)][goal])
        and has_no_shortcut(@house, walker, @tables[Int(walker)][goal])
    }
  }

pub fn Routes.new(house: House) -> Routes {
  claim result.house == house

  Routes {
    house,
    tables: Thing.all.map(
      walker => List.filled_by(tile_count, goal => measure(house, walker, goal))
    ),
  }
}

// The fewest steps that take the walker to the goal, or none if no number of steps does.
pub fn Routes.distance(self, walker: Thing, from: Tile, goal: Tile) -> Size? {
  claim every steps: Size {
    can_walk(@house, walker, from, goal, steps) == (result is some(least) and least <= steps)
  } by {
    distance_is_exact(@house, walker, goal, @tables[Int(walker)][goal], from, steps)
  }

  @tables[Int(walker)][goal][from]
}

// The next tile on a shortest route. A walker that has arrived, or has no route, stays put.
pub fn Routes.step_toward(self, walker: Thing, from: Tile, goal: Tile) -> Tile {
  claim if @distance(walker, from, goal) is some(steps) and steps > 0 {
    @distance(walker, result, goal) == steps - 1
      and any direction: Direction { @house.step(walker, from, direction) == result }
  } else {
    result == from
  }

  // Of the steps that bring it nearer, it takes the first of up, right, down and left.
  claim every direction: Direction {
    if @house.step(walker, from, direction) is some(next) and @is_nearer(walker, next, from, goal) {
      preference(from, result) <= preference(from, next)
    }
  }

  steps = @distance(walker, from, goal) else return from
  for direction in Direction.all {
    next = @house.step(walker, from, direction) else continue
    if @distance(walker, next, goal) is some(left) and left < steps { return next }
  }

  from
}

spec fn Routes.is_nearer(self, walker: Thing, one: Tile, other: Tile, goal: Tile) -> Bool {
  @distance(walker, one, goal) is some(near)
    and @distance(walker, other, goal) is some(far)
    and near < far
}

// This goes by where the tiles are, so it doesn't depend on the order that Direction is written in.
spec fn preference(from: Tile, to: Tile) -> Int {
  if to == from - max_columns { return 1 }
  if to == from + 1 { return 2 }
  if to == from + max_columns { 3 } else { 4 }
}
