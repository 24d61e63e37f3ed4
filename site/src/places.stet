// Where everything is. A thing has one Place, so it's on the floor or inside exactly one other.
import ./house { Tile }
import ./things { Thing }

pub type Place = floor(Tile) | inside(Thing)

// `eaters` lists who did each swallow so far, and only exists for the proof.
pub type Places { by_thing: Map<Thing, Place>, eaters: ProofOnly<List<Thing>> }
  // A holder is in the house, and has eaten more recently than whatever it holds.
  claim every thing, place in @by_thing {
    if place is :inside(holder) {
      @by_thing.has(holder) and time_since_meal(@eaters, holder) < time_since_meal(@eaters, thing)
    }
  }

spec fn time_since_meal(eaters: [Thing], thing: Thing) -> Int {
  claim result >= 0

  latest = eaters.last() else return 0
  if latest == thing { 0 } else { 1 + time_since_meal(eaters[..eaters.size - 1], thing) }
}

pub fn Places.new() -> Places { Places { by_thing: Map(), eaters: proof_only([]) } }

// This is none for a thing that isn't in this house.
pub fn Places.get(self, thing: Thing) -> Place? { @by_thing.get(thing) }

// Everything in the house, in the order that it was put there.
pub fn Places.things(self) -> List<Thing> {
  claim every thing: Thing { result.has(thing) == (@get(thing) is not none) }

  @by_thing.keys()
}

pub fn Places.floor_tile(self, thing: Thing) -> Tile? {
  claim every tile: Tile { (result == tile) == (@get(thing) == Place.floor(tile)) }

  if @get(thing) is some(:floor(tile)) { tile } else { none }
}

pub fn Places.holder(self, thing: Thing) -> Thing? {
  claim every other: Thing { (result == other) == (@get(thing) == Place.inside(other)) }

  if @get(thing) is some(:inside(holder)) { holder } else { none }
}

// What's directly inside the holder, in pecking order.
pub fn Places.contents(self, holder: Thing) -> List<Thing> {
  claim every thing: Thing { result.has(thing) == (@holder(thing) == holder) }

  Thing.all.filter(thing => @holder(thing) == holder)
}

// The tile that a thing stands on, or that its outermost holder does.
pub fn Places.tile_under(self, thing: Thing) -> Tile? {
  // Every chain of holders ends on the floor, so nothing is ever lost.
  claim terminates
  claim (result is none) == (@get(thing) is none)
  claim if @floor_tile(thing) is some(tile) { result == tile }
  decreases time_since_meal(@eaters, thing)

  match try @get(thing) {
    :floor(tile) => tile
    :inside(holder) => @tile_under(holder)
  }
}

// The number of stomachs between a thing and the floor.
pub fn Places.depth(self, thing: Thing) -> Size {
  claim terminates
  decreases time_since_meal(@eaters, thing)

  if @holder(thing) is some(holder) { 1 + @depth(holder) } else { 0 }
}

pub proof fn swallowed_things_ride_along(places: Places, thing: Thing) {
  claim if places.holder(thing) is some(holder) {
    places.tile_under(thing) == places.tile_under(holder)
  }
}

// This leaves out the order that things were put in the house, and the order that they ate in.
pub spec fn Places.is_same_as(self, other: Places) -> Bool {
  every thing: Thing { @get(thing) == other.get(thing) }
}

pub proof fn same_places_have_same_tiles(one: Places, other: Places, thing: Thing) {
  require one.is_same_as(other)
  claim one.tile_under(thing) == other.tile_under(thing)
  decreases time_since_meal(one.eaters, thing)

  if one.holder(thing) is some(holder) { same_places_have_same_tiles(one, other, holder) }
}

pub fn Places.put_on_floor(edit self, thing: Thing, tile: Tile) {
  claim @get(thing) == Place.floor(tile)
  claim every other: Thing { other == thing or @get(other) == (old self).get(other) }
  claim if (old self).get(thing) is not none { @things() == (old self).things() }

  @by_thing[thing] = :floor(tile)
}

pub fn Places.swallow(edit self, eater: Thing, meal: Thing) {
  proved require eater != meal and @floor_tile(eater) is not none
  claim @get(meal) == Place.inside(eater)
  claim every other: Thing { other == meal or @get(other) == (old self).get(other) }
  claim if (old self).get(meal) is not none { @things() == (old self).things() }

  @by_thing[meal] = :inside(eater)
  @eaters = proof_only(@eaters + [eater])
}

// Whether `inner` is inside `outer`, at most this many stomachs deep.
pub spec fn is_within(places: Places, inner: Thing, outer: Thing, depth: Int) -> Bool {
  decreases depth

  depth > 0
    and places.holder(inner) is some(holder)
    and (holder == outer or is_within(places, holder, outer, depth - 1))
}

pub proof fn nothing_is_inside_itself(places: Places, thing: Thing, depth: Size) {
  claim not is_within(places, thing, thing, depth)

  outer_ate_more_recently(places, thing, thing, depth)
}

proof fn outer_ate_more_recently(places: Places, inner: Thing, outer: Thing, depth: Size) {
  claim if is_within(places, inner, outer, depth) {
    time_since_meal(places.eaters, outer) < time_since_meal(places.eaters, inner)
  }

  if depth > 0 and places.holder(inner) is some(holder) {
    outer_ate_more_recently(places, holder, outer, depth - 1)
  }
}
