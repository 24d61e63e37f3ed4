// Where each thing is drawn, and how large. Nothing is ever hidden: things that share a tile make
// room for each other, and a swallowed thing shows in a bubble on its eater's belly.
import ./geometry { Point, center_of, is_well_inside, polar, tile_size }
import ./house { Tile }
import ./places { Places }
import ./things { Thing }

pub const bubble_radius = 54.0
const ring_spots = 24

type Offset = Point where it.x.abs() <= 30.0 and it.y.abs() <= 30.0

// Where each thing stands, in a crowd of each size. The prover can't follow a cosine, so these are
// worked out by the build, which checks their range.
const crowd_offsets = List<List<Offset>>.filled_by(Thing.all.size + 1, size => {
  List<Offset>.filled_by(size, rank => polar(26.0, 0.56 + F64(rank) / F64(size)))
})

// `depth` is the number of stomachs between the thing and the floor.
pub data Pose { key thing: Thing, at: Point, scale: F64, depth: Int = 0, holder: Thing? = none }

// One pose for each thing in the house, in the same order.
pub fn poses_for(places: Places) -> List<Pose> {
  claim result.map(pose => pose.thing) == places.things()
  claim every pose in result { shows_truly(places, pose) }

  var placed = List<Pose>()
  for thing in Thing.all {
    if places.floor_tile(thing) is some(tile) { placed.push(standing_pose(places, thing, tile)) }
  }

  // Bubbles are placed from the outside in, so that each can make room for those before it.
  var next = 0
  while next < placed.size {
    invariant every pose in placed { shows_truly(places, pose) }

    outer = copy placed[next]
    for meal in places.contents(outer.thing) {
      placed.push(swallowed_pose(places, meal, outer, placed))
    }

    next += 1
  }

  places.things().map(
    thing => placed.first_where(pose => pose.thing == thing)
      else panic("every chain of holders ends on the floor")
  )
}

// However deep a thing is, it's drawn on the tile that it's really on, with its true holder.
spec fn shows_truly(places: Places, pose: Pose) -> Bool {
  pose.holder == places.holder(pose.thing)
    and places.tile_under(pose.thing) is some(tile)
    and is_well_inside(pose.at, tile)
}

// The pose that's part of the way to another. A thing that's on the move hops there.
pub fn Pose.toward(self, goal: Pose, fraction: F64) -> Pose {
  eased = fraction * fraction * (3.0 - 2.0 * fraction)
  hop = min(@at.distance_to(goal.at), 100.0) * fraction * (1.0 - fraction)
  Pose {
    ..goal,
    at: @at.toward(goal.at, eased).plus(Point { x: 0.0, y: -hop }),
    scale: @scale + (goal.scale - @scale) * eased,
  }
}

fn standing_pose(places: Places, thing: Thing, tile: Tile) -> Pose {
  claim result.thing == thing and result.holder is none and is_well_inside(result.at, tile)

  crowd = Thing.all.filter(other => places.floor_tile(other) == tile)
  if crowd.size == 1 { return Pose { thing, at: center_of(tile), scale: 1.0 } }
  offset = crowd_offsets[crowd.size][rank_in(crowd, thing)]
  Pose { thing, at: center_of(tile).plus(offset), scale: 1.0 / F64(crowd.size).sqrt() }
}

// A bubble takes the spot on the tile where it covers the least. It tries its holder's rim first,
// and then a little further out. If it would hide a middle at all of those, it looks over the tile.
fn swallowed_pose(places: Places, thing: Thing, outer: Pose, placed: [Pose]) -> Pose {
  proved require shows_truly(places, outer) and places.holder(thing) == outer.thing
  claim result.thing == thing and shows_truly(places, result)

  tile = places.tile_under(thing) else panic("the thing isn't in this house")

  // A bubble on a bubble shrinks less and sits further out, or it would be too small to make out.
  (reach, turns, shrink) = if outer.depth == 0 { (38.0, 0.11, 0.42) } else { (76.0, 0.46, 0.76) }
  first_turns = turns + 0.28 * F64(rank_in(places.contents(outer.thing), thing))
  scale = outer.scale * shrink
  near = ring(outer.at, reach * outer.scale, first_turns)
  far = ring(outer.at, 1.6 * reach * outer.scale, first_turns)
  at = clear_spots(near + far, tile, scale, placed).min_by(spot => overlap(spot, scale, placed))
    else clear_spots(grid_on(tile), tile, scale, placed).min_by(spot => spot.distance_to(outer.at))
    else outer.at
  Pose { thing, at, scale, depth: outer.depth + 1, holder: outer.thing }
}

fn clear_spots(spots: [Point], tile: Tile, scale: F64, placed: [Pose]) -> List<Point> {
  claim every spot in result { is_well_inside(spot, tile) }

  spots.filter(spot => is_clear(spot, scale, placed)).filter(spot => is_well_inside(spot, tile))
}

fn grid_on(tile: Tile) -> List<Point> {
  List.filled_by(17 * 17, spot => {
    center_of(tile).plus(Point { x: F64(spot % 17 * 5 - 40), y: F64(spot / 17 * 5 - 40) })
  })
}

// Whether a bubble here would hide no other thing's middle, and have its own hidden by no bubble.
fn is_clear(at: Point, scale: F64, placed: [Pose]) -> Bool {
  placed.all(other => {
    larger = if other.depth == 0 { scale } else { max(scale, other.scale) }
    at.distance_to(other.at) > bubble_radius * larger
  })
}

fn ring(center: Point, radius: F64, first_turns: F64) -> List<Point> {
  List.filled_by(
    ring_spots,
    spot => center.plus(polar(radius, first_turns + F64(spot) / F64(ring_spots))),
  )
}

// How much a bubble would crowd the others. Brushing several counts for less than hiding one.
fn overlap(at: Point, scale: F64, placed: [Pose]) -> Int {
  placed.sum(other => {
    room = if other.depth == 0 {
      bubble_radius * scale + 12.0 * other.scale
    } else {
      0.75 * bubble_radius * (scale + other.scale)
    }

    (room - at.distance_to(other.at)).to_int_clamped(0, tile_size).pow(2)
  })
}

fn rank_in(group: [Thing], thing: Thing) -> Size {
  group.find(thing) else panic("the thing isn't in that group")
}
