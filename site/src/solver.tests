import ./blueprint { build }
import ./places { Places }
import ./setup { read_chart, read_places }
import ./things { Thing }

const hall = Routes(build("""
  +--+--+--+--+--+--+
  |h. h. hD h. h. h.|
  +  +  +  +  +  +  +
  |h. h. h. h. h. h.|
  +--+--+--+--+--+--+
  """))

fn outlook(places: Str, budget: Int) -> Outlook {
  solve(hall, Position(read_chart("dog > homework, vacuum > sock"), read_places(places)), budget)
}

expect outlook("homework a1, dog f1, vacuum a2, sock f2", 100) == :wins_by([0, 1])
expect outlook("homework a1, dog f1, vacuum a2, sock f2", 1) == :unknown
expect outlook("homework c1, dog f1, vacuum a2, sock f2", 100) == :wins_by([])
expect outlook("homework d1, dog f1, vacuum a2, sock f2", 100) == :dead_end

// Tries every sequence of moves, and remembers nothing.
fn can_win_within(position: Position, moves: Int) -> Bool {
  if moves < 0 { return false }
  if position.is_won(hall.home) { return true }
  for link in 0..position.chart.arrows.size {
    if can_win_within(position.after(hall, link), moves - 1) { return true }
  }

  false
}

type HallTile = Int where 0 <= it < 12

test "a solution wins, and trying everything finds none shorter" (tiles: [HallTile; 4]) {
  var places = Places()
  for at, tile in tiles { places.put_on_floor(Thing.all[at], tile) }
  var position = Position(read_chart("dog > homework, vacuum > sock, dog > sock"), places)
  found = solve(hall, position, 100_000)
  :wins_by(links) = found else {
    expect found == :dead_end and not can_win_within(position, 6)
    return
  }

  expect not can_win_within(position, links.size - 1)
  for link in links { position = position.after(hall, link) }
  expect position.is_won(hall.home)
}
