import ./setup { read_places }

test "a thing that's alone fills its tile" {
  expect poses_for(read_places("dog b3"))
    == [Pose { thing: :dog, at: Point { x: 150.0, y: 250.0 }, scale: 1.0 }]
}

test "things that share a tile stand apart, and stay on it" {
  poses = poses_for(read_places("dog a1, cat a1, sock a1"))
  expect Set.of(poses.map(pose => pose.at.svg())).size == 3
  expect poses.all(pose => 20.0 < pose.at.x < 80.0 and 20.0 < pose.at.y < 80.0 and pose.scale < 0.6)
}

test "each swallowed thing is smaller than its holder" {
  var places = read_places("vacuum a1, dog a1, homework a1")
  places.swallow(:dog, :homework)
  places.swallow(:vacuum, :dog)
  poses = poses_for(places)
  expect poses.map(pose => pose.depth) == [0, 1, 2]
  expect poses[0].scale > poses[1].scale > poses[2].scale > 0.3
}
