// Short ways to write down a starting position, for the levels and the tests.
import ./blueprint { tile_named }
import ./chart { Arrow, Chart }
import ./places { Places }
import ./things { Thing }

// Reads a list such as "dog > homework, vacuum > sock".
pub fn read_chart(text: Str) -> Chart {
  var chart = Chart()
  for entry in text.split(',') {
    [eater, ">", meal] = entry.words().list() else panic("expected an arrow")
    if not chart.add(Arrow { eater: thing_named(eater), meal: thing_named(meal) }) {
      panic("that arrow doesn't fit the chart")
    }
  }

  chart
}

// Reads a list such as "homework a1, dog c2".
pub fn read_places(text: Str) -> Places {
  var places = Places()
  for entry in text.split(',') {
    [thing, tile] = entry.words().list() else panic("expected a thing and its tile")
    places.put_on_floor(thing_named(thing), tile_named(tile))
  }

  places
}

fn thing_named(name: Str) -> Thing { Thing.from_name(name) else panic("no such thing") }
