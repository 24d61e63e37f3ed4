// Sums up a position in one number, by which the solver remembers that it has been there.
import ./chart { Arrow }
import ./house { tile_count }
import ./position { Position }
import ./things { Thing }

// A number that's different for each position of one game. It has a digit for each arrow and thing.
pub fn fingerprint(position: Position) -> Int {
  claim result == exact_fingerprint(position)

  var number = 0
  for at, arrow in position.chart.arrows {
    invariant number == arrow_digits(position.chart.arrows[..at])

    number = number * 2 + if Int(arrow.eater) < Int(arrow.meal) { 0 } else { 1 }
  }

  for at, thing in Thing.all {
    invariant number == place_digits(position, at)

    place = position.places.get(thing) else continue
    digit = match place {
      :floor(tile) => Int(tile)
      :inside(holder) => tile_count + Int(holder)
    }

    number = number * (tile_count + Thing.all.size) + digit
  }

  number
}

pub proof fn fingerprints_never_clash(one: Position, other: Position) {
  require one.is_same_game(other)
  claim if exact_fingerprint(one) == exact_fingerprint(other) { one.is_same_as(other) }

  place_digits_read_back(one, other, Thing.all.size)
  arrow_digits_read_back(one.chart.arrows, other.chart.arrows)
}

pub spec fn exact_fingerprint(position: Position) -> Int { place_digits(position, Thing.all.size) }

spec fn arrow_digits(arrows: [Arrow]) -> Int {
  last = arrows.last() else return 0
  arrow_digits(arrows[..arrows.size - 1]) * 2 + if Int(last.eater) < Int(last.meal) { 0 } else { 1 }
}

// The arrows' digits, followed by those of this many things.
spec fn place_digits(position: Position, count: Int) -> Int {
  decreases count

  if not 0 < count <= Thing.all.size { return arrow_digits(position.chart.arrows) }
  earlier = place_digits(position, count - 1)
  match position.places.get(Thing.all[count - 1]) {
    none => earlier
    some(:floor(tile)) => earlier * (tile_count + Thing.all.size) + tile
    some(:inside(holder)) => earlier * (tile_count + Thing.all.size) + tile_count + Int(holder)
  }
}

proof fn arrow_digits_read_back(one: [Arrow], other: [Arrow]) {
  require one.size == other.size
  require every index, arrow in one { other[index] == arrow or other[index] == arrow.reversed() }
  claim if arrow_digits(one) == arrow_digits(other) { one == other }

  if one.size > 0 {
    arrow_digits_read_back(one[..one.size - 1], other[..other.size - 1])
  }
}

proof fn place_digits_read_back(one: Position, other: Position, count: Size) {
  require one.is_same_game(other) and count <= Thing.all.size
  claim if place_digits(one, count) == place_digits(other, count) {
    arrow_digits(one.chart.arrows) == arrow_digits(other.chart.arrows) and every thing: Thing {
      if Int(thing) < count { one.places.get(thing) == other.places.get(thing) }
    }
  }

  decreases count

  if count > 0 { place_digits_read_back(one, other, count - 1) }
}
