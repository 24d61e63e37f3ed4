import ./blueprint { tile_named }
import ./examples { circle, food_chain, full_house, layout_in, usual_excuse, with_eaten }
import ./quiz { pop_quiz }
import ./routes { Routes }
import ./term { term }

test "a copy of any level or quiz obeys the rules, and starts as it does" {
  level = (term + [pop_quiz(1), pop_quiz(2)])[each(0..term.size + 2)]
  layout = layout_of(level.home, level.start)
  start = layout.start() else panic("it has no start")
  expect layout.home == level.home and start.chart.arrows == level.start.chart.arrows
  expect Thing.all.all(thing => start.places.get(thing) == level.start.places.get(thing))
}

expect circle().fault() is none and full_house().fault() is none

test "a thing can't start where it doesn't fit" {
  for (places, fault) in [
    ("homework b2, dog d1, vacuum a3", Fault.missing(:sock)),
    ("homework b2, dog d1, vacuum a3, sock f1", Fault.outdoors),
    ("homework b2, dog d1, vacuum a3, sock a1", Fault.on_furniture),
    ("homework b2, dog d1, vacuum c2, sock d3", Fault.in_puddle(:vacuum)),
    ("homework d1, dog c1, vacuum a3, sock d3", Fault.on_mat),
    ("homework b2, dog d1, vacuum a3, sock b2", Fault.tile_taken),
  ] {
    layout = layout_in(:flooded_house, places, [])
    expect layout.fault() == fault and layout.start() is none
  }

  expect layout_in(:flooded_house, "homework b2, dog c1, vacuum d1, sock c2", []).fault() is none
}

test "an arrow can't break the chart's rules" {
  for (eater, meal, fault) in [
    (Thing.dog, Thing.dog, Fault.eats_itself),
    (Thing.homework, Thing.sock, Fault.homework_eats),
    (Thing.cat, Thing.sock, Fault.stranger(:cat)),
    (Thing.dog, Thing.duck, Fault.stranger(:duck)),
    (Thing.sock, Thing.vacuum, Fault.joined_twice(Arrow { eater: :sock, meal: :vacuum })),
    (Thing.vacuum, Thing.sock, Fault.joined_twice(Arrow { eater: :vacuum, meal: :sock })),
  ] {
    expect Layout { ..usual_excuse(), arrows: usual_arrows + [Arrow { eater, meal }] }.fault()
      == fault
  }

  expect Layout { ..circle(), arrows: usual_arrows.reversed() }.fault() == :usual_arrow_changed
  expect Layout { ..circle(), arrows: [] }.fault() == :usual_arrow_changed
}

test "meals can start seven deep, but not in a circle, or without an arrow" {
  pile = with_eaten(food_chain(), [1, 2, 3, 4, 5, 6, 7])
  start = pile.start() else panic("it has no start")
  expect Thing.all.all(thing => start.places.tile_under(thing) == tile_named("d2"))
  expect start.places.things() == Thing.all and layout_of(pile.home, start) == pile

  expect with_eaten(pile, [8]).fault() == :inside_itself
  expect with_eaten(circle(), [2, 3, 4]).fault() == :inside_itself
  expect Layout { ..with_eaten(circle(), [3]), arrows: usual_arrows }.fault()
    == :not_a_meal(Arrow { eater: :dog, meal: :vacuum })
}

test "a meal that starts inside its eater is just where one that's swallowed in play is" {
  routes = Routes(Home.cottage.house())
  played = (circle().start() else panic("it has no start")).after(routes, 2).after(routes, 2)
  expect Thing.all.any(thing => played.places.holder(thing) is not none)
  start = layout_of(:cottage, played).start() else panic("it has no start")
  var one = copy played, other = copy start
  for index in [each(0..4), each(0..4), each(0..4)] {
    one = one.after(routes, index)
    other = other.after(routes, index)
    expect layout_of(:cottage, one) == layout_of(:cottage, other)
  }
}

test "what's inside a thing that's waiting has no place yet" {
  var layout = with_eaten(circle(), [2, 3])
  layout.spots[Int(Thing.dog)] = :waiting
  expect layout.fault() is none and layout.waiting() == [:dog] and layout.start() is none
  expect layout.places().things() == [:homework] and layout.cast().size == 4
}

test "a forged layout has a fault or a start that reads back" (spots: [Spot; 8]) {
  var layout = food_chain()
  for at, spot in spots {
    if spot is :inside(_) { layout.spots[at] = spot }
  }

  expect layout.fault() is not none
    or layout.start().map(start => layout_of(layout.home, start)) == layout
}
