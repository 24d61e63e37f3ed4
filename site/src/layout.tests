import ./examples { circle, full_house, layout_in, usual_excuse }
import ./levels { term }
import ./quiz { pop_quiz }

test "a copy of any level or quiz obeys the rules, and starts as it does" {
  level = (term + [pop_quiz(1), pop_quiz(2)])[each(0..term.size + 2)]
  layout = layout_of(level.home, level.start)
  start = layout.start() else panic("it has no start")
  expect layout.home.house() == level.home and start.chart.arrows == level.start.chart.arrows
  expect Thing.all.all(thing => start.places.get(thing) == level.start.places.get(thing))
}

expect circle().fault() is none and full_house().fault() is none

test "a thing can't start where it doesn't fit" {
  for (places, fault) in [
    ("homework b2, dog d1, vacuum a3", Fault.missing(:sock)),
    ("homework b2, dog d1, vacuum a3, sock f1", Fault.outdoors),
    ("homework b2, dog d1, vacuum a3, sock a1", Fault.on_furniture),
    ("homework b2, dog d1, vacuum c2, sock d3", Fault.in_puddle(:vacuum)),
    ("homework d1, dog c1, vacuum a3, sock d3", Fault.on_mat),
    ("homework b2, dog d1, vacuum a3, sock b2", Fault.tile_taken),
  ] {
    layout = layout_in(:flooded_house, places, [])
    expect layout.fault() == fault and layout.start() is none
  }

  expect layout_in(:flooded_house, "homework b2, dog c1, vacuum d1, sock c2", []).fault() is none
}

test "an arrow can't break the chart's rules" {
  for (eater, meal, fault) in [
    (Thing.dog, Thing.dog, Fault.eats_itself),
    (Thing.homework, Thing.sock, Fault.homework_eats),
    (Thing.cat, Thing.sock, Fault.stranger(:cat)),
    (Thing.dog, Thing.duck, Fault.stranger(:duck)),
    (Thing.sock, Thing.vacuum, Fault.joined_twice(Arrow { eater: :sock, meal: :vacuum })),
    (Thing.vacuum, Thing.sock, Fault.joined_twice(Arrow { eater: :vacuum, meal: :sock })),
  ] {
    expect Layout { ..usual_excuse(), arrows: usual_arrows + [Arrow { eater, meal }] }.fault()
      == fault
  }

  expect Layout { ..circle(), arrows: usual_arrows.reversed() }.fault() == :usual_arrow_changed
  expect Layout { ..circle(), arrows: [] }.fault() == :usual_arrow_changed
}

test "a title has 1 to 40 characters, however many bytes they take" {
  expect Title.of("") is none and Title.of("a".repeat(41)) is none
  expect Title.of("a") is not none and Title.of("🐕".repeat(40)) is not none
}
