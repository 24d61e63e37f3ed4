import random

import ./blueprint { tile_named }
import ./house { Tile }
import ./setup { read_places }

test "a thing that's alone fills its tile" {
  expect poses_for(read_places("dog b3"))
    == [Pose { thing: :dog, at: Point { x: 150.0, y: 250.0 }, scale: 1.0 }]
}

test "things that share a tile stand apart, and stay on it" {
  poses = poses_for(read_places("dog a1, cat a1, sock a1"))
  expect Set.of(poses.map(pose => pose.at.svg())).size == 3
  expect poses.all(pose => 20.0 < pose.at.x < 80.0 and 20.0 < pose.at.y < 80.0 and pose.scale < 0.6)
}

test "each swallowed thing is smaller than its holder" {
  var places = read_places("vacuum a1, dog a1, homework a1")
  places.swallow(:dog, :homework)
  places.swallow(:vacuum, :dog)
  poses = poses_for(places)
  expect poses.map(pose => pose.depth) == [0, 1, 2]
  expect poses[0].scale > poses[1].scale > poses[2].scale > 0.3
}

// Each thing is on its tile, or inside any thing before it. That gives every shape that a pile can
// have.
fn pile(cast: [Thing], tiles: [Tile], number: Size) -> Places {
  var places = Places(), rest = number
  var holders = List<Thing?>()
  for at, thing in cast {
    places.put_on_floor(thing, tiles[at])
    holders.push(cast[..at].get(rest % (at + 1)))
    rest /= at + 1
  }

  for at, holder in reverse holders {
    if holder is some(eater) { places.swallow(eater, cast[at]) }
  }

  places
}

fn poses_of_every_pile(size: Size) -> List<List<Pose>> {
  var count = 1
  for choices in 1..=size { count *= choices }
  tiles = List.filled(size, tile_named("b2"))
  List.filled_by(count, number => poses_for(pile(Thing.all[..size], tiles, number)))
}

test "in any pile, everything is drawn on the pile's tile" {
  for poses in poses_of_every_pile(each(1..=Thing.all.size)) {
    expect poses.all(pose => 110.0 <= pose.at.x <= 190.0 and 110.0 <= pose.at.y <= 190.0)
  }
}

fn hides_no_middle(poses: [Pose]) -> Bool {
  poses.all(pose => {
    above = poses.filter(other => other != pose and other.depth >= max(pose.depth, 1))
    above.all(other => other.at.distance_to(pose.at) > bubble_radius * other.scale)
  })
}

test "in any pile, no bubble hides another thing's middle" {
  set_time_limit(120s)
  for poses in poses_of_every_pile(each(1..=Thing.all.size)) { expect hides_no_middle(poses) }
}

test "no bubble hides a middle when the piles are on tiles that touch" {
  set_time_limit(120s)
  var rng = random.new(1)
  block = ["b2", "c2", "b3", "c3"].map(name => tile_named(name))
  for _ in 0..10_000 {
    tiles = Thing.all.map(_ => block[rng.below(block.size)])
    expect hides_no_middle(poses_for(pile(rng.sample(Thing.all, 8), tiles, rng.below(40_320))))
  }
}
