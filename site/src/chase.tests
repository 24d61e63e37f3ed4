import ./blueprint { build, tile_named }
import ./setup { read_chart, read_places }

const sample = Routes(build("""
  +--+--+--+--+--+
  |h. h.|hD h. h.|
  +  +  +  +  +--+
  |h. h. h. h.:h.|
  +--+--+--+--+--+
  """))

fn dog_chases(places: Str) -> Thing? {
  nearest_meal(
    sample,
    read_chart("dog > sock, dog > homework, cat > dog"),
    read_places(places),
    :dog,
  )
}

test "the nearest meal is measured on foot, and not through the wall" {
  expect dog_chases("dog b1, homework c1, sock a2") == Thing.sock
}

test "a tie goes by pecking order, and not by the order of the chart or the tiles" {
  expect dog_chases("dog b2, sock a2, homework c2") == Thing.homework
  expect dog_chases("dog b2, sock c2, homework a2") == Thing.homework
}

test "what's out of reach or off the menu is ignored, however near it is" {
  expect dog_chases("dog d2, homework e2, cat c2, sock a1") == Thing.sock
  expect dog_chases("dog d2, homework e2, cat c2") is none
}

test "a swallowed thing neither chases nor is chased" {
  chart = read_chart("dog > sock, sock > cat, vacuum > sock")
  var places = read_places("dog a1, sock b1, vacuum b1, cat a2")
  places.swallow(:vacuum, :sock)
  expect nearest_meal(sample, chart, places, :dog) is none
  expect nearest_meal(sample, chart, places, :sock) is none
}

test "everything steps at once, toward where its meal was" {
  chart = read_chart("dog > homework, homework > sock")
  next = step_all(sample, chart, read_places("homework b1, dog a1, sock d2"))
  expect next.floor_tile(:homework) == tile_named("b2")
  expect next.floor_tile(:dog) == tile_named("b1")
  expect next.floor_tile(:sock) == tile_named("d2")
}
