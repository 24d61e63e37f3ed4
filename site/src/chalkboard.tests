import ./levels { term }

test "in each level, the middle of each arrow is clear of the seats and the other arrows" {
  start = term[each(0..term.size)].start
  cast = start.places.things()
  pivots = start.chart.arrows.map(
    arrow => seat_of(cast, arrow.eater).toward(seat_of(cast, arrow.meal), 0.5)
  )
  marks = pivots + cast.map(thing => seat_of(cast, thing))
  expect pivots.all(pivot => marks.count(mark => mark.distance_to(pivot) < 60.0) == 1)
}
