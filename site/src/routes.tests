import ./blueprint { build, tile_named }

const sample = Routes(build("""
  +--+--+--+--+
  |h. h.:hD|h.|
  +  +--+  +--+
  |h. h. h. h~|
  +  +  +  +  +
  |h. h. h. hP|
  +--+--+--+--+
  """))

fn distance(walker: Thing, from: Str, goal: Str) -> Size? {
  sample.distance(walker, tile_named(from), tile_named(goal))
}

fn steps_to(from: Str, goal: Str, next: Str) -> Bool {
  sample.step_toward(:dog, tile_named(from), tile_named(goal)) == tile_named(next)
}

test "the cat takes the flap, and the dog goes the long way around" {
  expect distance(:cat, "b1", "c1") == 1
  expect distance(:dog, "b1", "c1") == 5
  expect steps_to("b1", "c1", "a1")
}

test "a sealed room is out of reach, and so is a puddle unless the walker wades" {
  expect distance(:duck, "a1", "d1") is none
  expect distance(:homework, "c2", "d2") is none
  expect distance(:duck, "c2", "d2") == 1
}

test "a walker stays put if it has arrived or has no route" {
  expect steps_to("a1", "a1", "a1")
  expect steps_to("a1", "d1", "a1")
}

test "equal routes are taken in the order up, right, down, left" {
  expect steps_to("b3", "c2", "b2")
  expect steps_to("b2", "c3", "c2")
  expect steps_to("c2", "b3", "c3")
}
