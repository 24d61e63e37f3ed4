import random { Rng }

import ./blueprint { build }
import ./chart { Arrow, Chart }
import ./homes { Home }
import ./house { House, Tile }
import ./places { Place, Places }
import ./setup { read_chart, read_places }
import ./term { term }
import ./things { Thing }

const hall = Routes(build("""
  +--+--+--+--+--+--+
  |h. h. hD h. h. h.|
  +  +  +  +  +  +  +
  |h. h. h. h. h. h.|
  +--+--+--+--+--+--+
  """))

fn outlook(places: Str, budget: Size) -> Outlook {
  solve(hall, Position(read_chart("dog > homework, vacuum > sock"), read_places(places)), budget)
}

expect outlook("homework a1, dog f1, vacuum a2, sock f2", 100) == :wins_by([0, 1])
expect outlook("homework a1, dog f1, vacuum a2, sock f2", 1) == :unknown
expect outlook("homework c1, dog f1, vacuum a2, sock f2", 100) == :wins_by([])
expect outlook("homework d1, dog f1, vacuum a2, sock f2", 100) == :dead_end

// Tries every sequence of moves, and remembers nothing.
fn can_win_within(position: Position, reversals: Int) -> Bool {
  if reversals < 0 { return false }
  if position.is_won(hall.house) { return true }
  for index in 0..position.chart.arrows.size {
    if can_win_within(position.after(hall, index), reversals - 1) { return true }
  }

  false
}

type HallTile = Int where 0 <= it < 12

test "a solution wins, and trying everything finds none shorter" (tiles: [HallTile; 4]) {
  var places = Places()
  for at, tile in tiles { places.put_on_floor(Thing.all[at], tile) }
  var position = Position(read_chart("dog > homework, vacuum > sock, dog > sock"), places)
  found = solve(hall, position, 100_000)
  :wins_by(moves) = found else {
    expect found == :dead_end and not can_win_within(position, 6)
    return
  }

  expect not can_win_within(position, moves.size - 1)
  for index in moves { position = position.after(hall, index) }
  expect position.is_won(hall.house)
}

// The fewest reversals that win, up to a limit. It has no fingerprints, and only forgets a position
// that's listed twice after the same number of moves.
fn fewest_by_layers(routes: Routes, start: Position, limit: Size) -> Size? {
  var layer: List<Position> = [start]
  for reversals in 0..=limit {
    if layer.any(position => position.is_won(routes.house)) { return reversals }
    if reversals == limit { break }
    var next = Map<(List<Arrow>, List<Place?>), Position>()
    for position in layer {
      for index in 0..position.chart.arrows.size {
        moved = position.after(routes, index)
        next[(moved.chart.arrows, Thing.all.map(thing => moved.places.get(thing)))] = moved
      }
    }

    layer = next.values()
  }

  none
}

test "a search without fingerprints finds each level's par too" {
  set_time_limit(120s)
  level = term[each(0..term.size)]
  expect fewest_by_layers(Routes(level.home.house()), level.start, level.par) == level.par
}

// Anything from two things to all eight, on any tiles that aren't furnished, with up to five
// arrows.
fn random_start(edit rng: Rng, house: House) -> Position {
  cast = [Thing.homework] + rng.sample(Thing.all[1..], 1 + rng.below(7))
  var free = List<Tile>(), places = Places(), chart = Chart()
  for tile, square in house.squares {
    if square.ground is :clear | :puddle { free.push(tile) }
  }

  for thing in cast { places.put_on_floor(thing, free[rng.below(free.size)]) }
  _ = chart.add(Arrow { eater: cast[1], meal: :homework })
  for _ in 0..4 {
    _ = chart.add(Arrow { eater: cast[rng.below(cast.size)], meal: cast[rng.below(cast.size)] })
  }

  Position(chart, places)
}

const real_routes =
  [Home.bungalow, Home.cat_house, Home.flooded_house, Home.manor].map(it => Routes(it.house()))

test "among walls, flaps and puddles, a search in slices agrees with a plain one" (seed: u32) {
  set_time_limit(120s)
  var rng = random.new(seed)
  routes = real_routes[rng.below(real_routes.size)]
  var position = random_start(edit rng, routes.house)
  fewest = fewest_by_layers(routes, position, 4)

  // No more than 156 positions are under four moves away, so this is enough to find any such win.
  var search = Search(routes, position), found = Outlook.unknown
  for _ in 0..60 {
    if found == :unknown { found = search.explore(3) }
  }

  expect found == solve(routes, position, 180)
  :wins_by(moves) = found else {
    expect fewest is none
    return
  }

  expect fewest == if moves.size <= 4 { moves.size } else { none }
  for index in moves { position = position.after(routes, index) }
  expect position.is_won(routes.house)
}
