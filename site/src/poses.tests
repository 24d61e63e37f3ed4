import ./blueprint { tile_named }
import ./levels { term }
import ./setup { read_places }

test "a thing that's alone fills its tile" {
  expect poses_for(read_places("dog b3"))
    == [Pose { thing: :dog, at: Point { x: 150.0, y: 250.0 }, scale: 1.0 }]
}

test "things that share a tile stand apart, and stay on it" {
  poses = poses_for(read_places("dog a1, cat a1, sock a1"))
  expect Set.of(poses.map(pose => pose.at.svg())).size == 3
  expect poses.all(pose => 20.0 < pose.at.x < 80.0 and 20.0 < pose.at.y < 80.0 and pose.scale < 0.6)
}

test "each swallowed thing is smaller than its holder" {
  var places = read_places("vacuum a1, dog a1, homework a1")
  places.swallow(:dog, :homework)
  places.swallow(:vacuum, :dog)
  poses = poses_for(places)
  expect poses.map(pose => pose.depth) == [0, 1, 2]
  expect poses[0].scale > poses[1].scale > poses[2].scale > 0.3
}

// Each thing is on b2, or inside any thing before it. That gives every shape that a pile can have.
fn pile(cast: [Thing], number: Size) -> Places {
  var places = Places(), rest = number
  var holders = List<Thing?>()
  for at, thing in cast {
    places.put_on_floor(thing, tile_named("b2"))
    holders.push(cast[..at].get(rest % (at + 1)))
    rest /= at + 1
  }

  for at, holder in reverse holders {
    if holder is some(eater) { places.swallow(eater, cast[at]) }
  }

  places
}

fn poses_of_every_pile(size: Size) -> List<List<Pose>> {
  var count = 1
  for choices in 1..=size { count *= choices }
  List.filled_by(count, number => poses_for(pile(Thing.all[..size], number)))
}

test "in any pile, everything is drawn on the pile's tile" {
  for poses in poses_of_every_pile(each(1..=Thing.all.size)) {
    expect poses.all(pose => 110.0 <= pose.at.x <= 190.0 and 110.0 <= pose.at.y <= 190.0)
  }
}

test "in any pile that a level has the things for, no bubble hides another thing's middle" {
  largest_cast = term.map(level => level.start.places.things().size).max() else panic("no levels")
  for poses in poses_of_every_pile(each(1..=largest_cast)) {
    for pose in poses {
      above = poses.filter(other => other != pose and other.depth >= max(pose.depth, 1))
      expect above.all(other => other.at.distance_to(pose.at) > bubble_radius * other.scale)
    }
  }
}
