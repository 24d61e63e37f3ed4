// Where each thing is drawn, and how large. Nothing is ever hidden: things that share a tile make
// room for each other, and a swallowed thing shows in a bubble on its eater's belly.
import ./geometry { Point, center_of, polar }
import ./places { Places }
import ./things { Thing }

// `depth` is the number of stomachs between the thing and the floor.
pub data Pose { key thing: Thing, at: Point, scale: F64, depth: Int = 0, holder: Thing? = none }

// One pose for each thing in the house, in the same order.
pub fn poses_for(places: Places) -> List<Pose> {
  places.things().map(thing => pose_of(places, thing))
}

// The pose that's part of the way to another. A thing that's on the move hops there.
pub fn Pose.toward(self, goal: Pose, fraction: F64) -> Pose {
  eased = fraction * fraction * (3.0 - 2.0 * fraction)
  hop = min(@at.distance_to(goal.at), 100.0) * fraction * (1.0 - fraction)
  Pose {
    ..goal,
    at: @at.toward(goal.at, eased).plus(Point { x: 0.0, y: -hop }),
    scale: @scale + (goal.scale - @scale) * eased,
  }
}

fn pose_of(places: Places, thing: Thing) -> Pose {
  if places.holder(thing) is some(holder) {
    swallowed_pose(places, thing, holder)
  } else {
    standing_pose(places, thing)
  }
}

fn standing_pose(places: Places, thing: Thing) -> Pose {
  tile = places.floor_tile(thing) else panic("the thing isn't on the floor")
  crowd = Thing.all.filter(other => places.floor_tile(other) == tile)
  if crowd.size == 1 { return Pose { thing, at: center_of(tile), scale: 1.0 } }
  turns = 0.56 + rank_in(crowd, thing) / F64(crowd.size)
  Pose { thing, at: center_of(tile).plus(polar(26.0, turns)), scale: 1.0 / F64(crowd.size).sqrt() }
}

fn swallowed_pose(places: Places, thing: Thing, holder: Thing) -> Pose {
  outer = pose_of(places, holder)
  rank = rank_in(places.contents(holder), thing)

  // A bubble on a bubble shrinks less and sits further out, or it would be too small to make out.
  (reach, turns, shrink) = if outer.depth == 0 { (38.0, 0.11, 0.42) } else { (76.0, 0.46, 0.76) }
  Pose {
    thing,
    at: outer.at.plus(polar(reach * outer.scale, turns + 0.28 * rank)),
    scale: outer.scale * shrink,
    depth: outer.depth + 1,
    holder,
  }
}

fn rank_in(group: [Thing], thing: Thing) -> F64 {
  F64(group.find(thing) else panic("the thing isn't in that group"))
}
