// Short ways to write down a starting position, for the levels and the tests.
import ./blueprint { tile_named }
import ./chart { Arrow, Chart }
import ./places { Places }
import ./position { Position }
import ./things { Thing }
import ./usual_start { usual_chart }

// A start with the two usual arrows, and then these. The chalkboard seats things clockwise, in the
// order that `places` gives them.
pub fn read_start(places: Str, more_arrows: [Str]) -> Position {
  var chart = usual_chart()
  for entry in more_arrows { add_arrow(edit chart, entry) }
  Position(chart, read_places(places))
}

// Reads a list such as "dog > homework, vacuum > sock".
pub fn read_chart(text: Str) -> Chart {
  var chart = Chart()
  for entry in text.split(',') { add_arrow(edit chart, entry) }
  chart
}

// Reads a list such as "homework a1, dog c2".
pub fn read_places(text: Str) -> Places {
  var places = Places()
  for entry in text.split(',') {
    [thing, tile] = entry.words().list() else panic("expected a thing and its tile")
    places.put_on_floor(thing_named(thing), tile_named(tile))
  }

  places
}

fn add_arrow(edit chart: Chart, entry: Str) {
  [eater, ">", meal] = entry.words().list() else panic("expected an arrow")
  if not chart.add(Arrow { eater: thing_named(eater), meal: thing_named(meal) }) {
    panic("that arrow doesn't fit the chart")
  }
}

fn thing_named(name: Str) -> Thing { Thing.from_name(name) else panic("no such thing") }
