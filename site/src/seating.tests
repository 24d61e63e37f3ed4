import random

import ./chart { Chart }
import ./setup { read_chart }
import ./term { term }

// Whether the middle of each arrow is clear of the seats and the other arrows.
fn has_clear_pivots(seating: Seating) -> Bool {
  pivots = seating.spans.map(span => span.from.toward(span.to, 0.5))
  marks = pivots + seating.seats.map(seat => seat.at)
  pivots.all(pivot => marks.count(mark => mark.distance_to(pivot) < 60.0) == 1)
}

test "in each level, the middle of each arrow is clear of the seats and the other arrows" {
  start = term[each(0..term.size)].start
  seating = seating_for(start.places.things(), start.chart.arrows)
  expect has_clear_pivots(seating)
  expect seating.seats.map(seat => seat.thing) == start.places.things()
}

test "four things with a circle sit around the table, but not if every two are joined" {
  circle = "dog > homework, vacuum > sock, dog > vacuum, sock > dog"
  expect not seating_for(Thing.all[..4], read_chart(circle).arrows).is_in_pairs
  all_joined = read_chart("{circle}, sock > homework, vacuum > homework")
  expect seating_for(Thing.all[..4], all_joined.arrows).is_in_pairs
}

test "in any chart, each arrow joins its own two things, and crosses no other" (seed: u32) {
  var rng = random.new(seed), chart = Chart()
  cast = rng.sample(Thing.all, 4 + rng.below(5))
  for _ in 0..2 + rng.below(14) {
    arrow = Arrow { eater: cast[rng.below(cast.size)], meal: cast[rng.below(cast.size)] }
    if chart.arrows.size < 9 { _ = chart.add(arrow) }
  }

  seating = seating_for(cast, chart.arrows)
  expect has_clear_pivots(seating) and seating.spans.size == chart.arrows.size
  expect seating == seating_for(cast, chart.arrows.map(arrow => arrow.reversed()))
  for index, span in seating.spans {
    ends = [chart.arrows[index].eater, chart.arrows[index].meal].sorted_by(thing => Int(thing))
    expect seating.seats.has(Seat { thing: ends[0], at: span.from })
    expect seating.seats.has(Seat { thing: ends[1], at: span.to })
    for other in seating.spans[..index] {
      expect shaft(span).all(point => shaft(other).all(it => it.distance_to(point) > 20.0))
    }
  }
}

fn shaft(span: Span) -> List<Point> {
  List.filled_by(13, step => span.from.toward(span.to, 0.2 + 0.05 * F64(step)))
}
