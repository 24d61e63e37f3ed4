// Where things sit on the chalkboard, so that no arrow is in another's way.
import ./chart { Arrow }
import ./geometry { Point }
import ./things { Thing }

pub const board_width = 440
const table_height = 290
const row_height = 68

pub data Seat { thing: Thing, at: Point }

// An arrow runs between two seats, and starts at the one that's earlier in pecking order.
pub data Span { from: Point, to: Point }

// There's a span for each arrow, in the chart's order.
pub data Seating { seats: List<Seat>, spans: List<Span>, height: Int, is_in_pairs: Bool }

// Things sit around one table if they can. Otherwise each arrow gets a pair of seats to itself.
pub fn seating_for(cast: [Thing], arrows: [Arrow]) -> Seating {
  order = seat_the_rest([], cast, arrows) else return in_pairs(arrows)
  points = seats_for(cast.size).map(((x, y)) => Point { x: F64(x), y: F64(y) })
  Seating {
    seats: List.filled_by(order.size, at => Seat { thing: order[at], at: points[at] }),
    spans: arrows.map(ends_of).map(((first, second)) => {
      Span { from: points[seat_of(order, first)], to: points[seat_of(order, second)] }
    }),
    height: table_height,
    is_in_pairs: false,
  }
}

// The seats run clockwise around the board.
table seats_for(count: Size) -> List<(Int, Int)> {
  0..=4 => [(95, 58), (345, 58), (345, 232), (95, 232)]
  5     => [(42, 96), (220, 44), (398, 96), (320, 252), (120, 252)]
  else  => [(44, 54), (220, 54), (396, 54), (396, 240), (220, 240), (44, 240)]
}

// Besides neighbors, these seats have room for an arrow between them.
table lanes_across(count: Size) -> List<(Int, Int)> {
  0..=4 => [(0, 2)]
  5     => [(1, 3), (1, 4)]
  else  => [(1, 4)]
}

// Tries every order, starting with the given one, until each arrow has a lane.
fn seat_the_rest(seated: [Thing], waiting: [Thing], arrows: [Arrow]) -> List<Thing>? {
  count = seated.size + waiting.size
  if count > seats_for(count).size { return none }
  for arrow in arrows {
    one = seated.find(arrow.eater) else continue
    other = seated.find(arrow.meal) else continue
    (low, high) = (min(one, other), max(one, other))
    are_neighbors = high - low == 1 or high - low == count - 1
    if not (are_neighbors or lanes_across(count).has((low, high))) { return none }
  }

  if waiting.is_empty() { return copy seated }
  for next in waiting {
    rest = waiting.filter(thing => thing != next)
    if seat_the_rest(seated + [next], rest, arrows) is some(order) { return order }
  }

  none
}

// Two arrows to a row, in the order of their numbers.
fn in_pairs(arrows: [Arrow]) -> Seating {
  var seats = List<Seat>(), spans = List<Span>()
  for index, arrow in arrows {
    from = Point { x: F64(28 + index % 2 * 228), y: F64(40 + index / 2 * row_height) }
    to = Point { ..from, x: from.x + 156.0 }
    (first, second) = ends_of(arrow)
    seats += [Seat { thing: first, at: from }, Seat { thing: second, at: to }]
    spans.push(Span { from, to })
  }

  Seating { seats, spans, height: arrows.size.ceil_div(2) * row_height + 2, is_in_pairs: true }
}

fn ends_of(arrow: Arrow) -> (Thing, Thing) {
  if Int(arrow.eater) < Int(arrow.meal) {
    (arrow.eater, arrow.meal)
  } else {
    (arrow.meal, arrow.eater)
  }
}

fn seat_of(order: [Thing], thing: Thing) -> Size {
  order.find(thing) else panic("the thing isn't in this house")
}
