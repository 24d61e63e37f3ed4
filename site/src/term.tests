import ./house { row_of }
import ./routes { Routes }
import ./solver { solve }

test "each level can be won, and its par is the fewest reversals" {
  set_time_limit(120s)
  level = term[each(0..term.size)]
  expect solve(Routes(level.home.house()), level.start, 20_000) is :wins_by(moves)
    and moves.size == level.par
}

test "at first the dog eats homework, the vacuum eats socks, and the homework eats nothing" {
  chart = term[each(0..term.size)].start.chart
  expect chart.lets_eat(:dog, :homework) and chart.lets_eat(:vacuum, :sock)
  expect chart.arrows.all(arrow => arrow.eater != :homework)
}

test "everything in the chart starts on a dry, clear tile of its own" {
  level = term[each(0..term.size)]
  places = level.start.places
  charted = Set.of(level.start.chart.arrows.flat_map(arrow => [arrow.eater, arrow.meal]))
  expect charted == Set.of(places.things())

  tiles = places.things().filter_map(thing => places.floor_tile(thing))
  expect Set.of(tiles).size == charted.size
  expect tiles.all(tile => level.home.house().squares[tile].ground == :clear)
}

// The front door is drawn in the top wall.
expect term.all(level => row_of(level.home.house().doormat) == 0)

// Results are saved by title, so two levels with one title would share a grade.
expect Set.of(term.map(level => level.title)).size == term.size
