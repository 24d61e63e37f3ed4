import ./blueprint { build, tile_named }
import ./setup { read_chart, read_places }

const corridor = Routes(build("""
  +--+--+--+--+--+--+
  |h. h. hD h. h. h.|
  +--+--+--+--+--+--+
  """))

// The last arrow joins two things that aren't in the house, so reversing it only passes the time.
fn play(chart: Str, places: Str, moves: [Size]) -> Position {
  var position = Position(read_chart("{chart}, duck > grandpa"), read_places(places))
  for index in moves { position = position.after(corridor, index) }
  position
}

test "the step follows the chart as it is after the reversal" {
  places = play("dog > homework", "homework a1, dog f1", [0]).places
  expect places.floor_tile(:homework) == tile_named("b1")
  expect places.floor_tile(:dog) == tile_named("f1")
}

test "a swallowed thing is carried along, and pops out where its eater is" {
  (chart, start) = ("dog > homework, dog > sock", "dog a1, homework b1, sock f1")
  carried = play(chart, start, [2, 2])
  expect carried.places.holder(:homework) == Thing.dog
  expect carried.places.tile_under(:homework) == corridor.house.doormat
  expect not carried.is_won(corridor.house)

  dropped = play(chart, start, [2, 2, 0])
  expect dropped.places.floor_tile(:dog) == tile_named("d1")
  expect dropped.is_won(corridor.house)
}

test "the homework bites back if the dog has no reason to run" {
  places = play("dog > homework", "dog a1, homework b1", [1, 0]).places
  expect places.holder(:dog) == Thing.homework
  expect places.floor_tile(:homework) == tile_named("b1")
}

test "a meal that runs head-on into its eater is caught" {
  places = play("dog > homework, homework > sock", "sock a1, dog d1, homework e1", [2]).places
  expect places.holder(:homework) == Thing.dog
  expect places.floor_tile(:dog) == tile_named("e1")
}

test "a meal that's running away stays a step ahead" {
  places = play("dog > homework, homework > sock", "dog a1, homework b1, sock f1", [2]).places
  expect places.floor_tile(:homework) == tile_named("c1")
}

test "when a circle of eaters meets, one is left on the floor" {
  chart = "homework > dog, dog > vacuum, vacuum > homework"
  together = read_places("homework a1, dog a1, vacuum a1")
  places = feed_all(read_chart(chart), together, together)
  expect places.holder(:dog) == Thing.homework
  expect places.holder(:homework) == Thing.vacuum
  expect places.floor_tile(:vacuum) == tile_named("a1")
}

test "a thing pops all the way out to the floor, even if its eater has been eaten" {
  (chart, start) = ("dog > homework, vacuum > dog", "homework a1, dog b1, vacuum c1")
  expect play(chart, start, [2, 2]).places.holder(:homework) == Thing.dog

  places = play(chart, start, [2, 2, 0]).places
  expect places.floor_tile(:homework) == tile_named("a1")
  expect places.holder(:dog) == Thing.vacuum
}

test "when two eaters reach one meal, the earlier in pecking order gets it" {
  places = play("vacuum > sock, dog > sock", "vacuum a1, sock b1, dog c1", [2]).places
  expect places.holder(:sock) == Thing.dog
}

test "homework that's eaten as it reaches the mat isn't handed in" {
  position = play("dog > homework, homework > sock", "homework b1, dog d1, sock f1", [2])
  expect position.places.tile_under(:homework) == corridor.house.doormat
  expect not position.is_won(corridor.house)
}
