import ./blueprint { build, tile_named }

const sample = build("""
  +--+--+--+
  |kS k.:hD|
  +  +  +--+
  |k. k~ l.|
  +--+--+--+
  """)

fn ways_out(walker: Thing, from: Str) -> List<Direction> {
  Direction.all.filter(direction => sample.step(walker, tile_named(from), direction) is not none)
}

test "a blueprint gives the size of the house and its door" {
  expect (sample.columns, sample.rows, sample.doormat) == (3, 2, tile_named("c1"))
}

test "only small things fit through a cat flap, from either side" {
  expect ways_out(:cat, "b1") == [:right]
  expect ways_out(:cat, "c1") == [:left]
  expect ways_out(:dog, "c1") == []
}

test "only waders enter a puddle, but anything can leave one" {
  expect ways_out(:dog, "b1") == [:down]
  expect ways_out(:homework, "a2") == []
  expect ways_out(:homework, "b2") == [:up, :right, :left]
}

test "walls and furniture stop even a small wader" {
  expect ways_out(:duck, "a2") == [:right]
  expect ways_out(:duck, "c2") == [:left]
}
