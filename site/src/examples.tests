// Puzzles that several files' tests share.
import ./homes { Home }
import ./layout { Layout, layout_of }
import ./setup { read_start }

pub fn layout_in(home: Home, places: Str, more_arrows: [Str]) -> Layout {
  layout_of(home, read_start(places, more_arrows))
}

// The first level, whose par is 3, with the homework or the dog moved if need be.
pub fn usual_excuse(homework: Str = "b2", dog: Str = "d1") -> Layout {
  layout_in(:cottage, "homework {homework}, dog {dog}, vacuum a3, sock d3", [])
}

// How `drawn_tiles` reads the start of the first level.
pub const usual_tiles = "homework b2, dog d1, vacuum a3, sock d3"

// The third level. Arrows 3, 1, 2, 2 win it at par, and 3, 3, 3, 1, 3 in one more.
pub fn doggy_bag() -> Layout {
  layout_in(:cottage, "homework d3, dog c3, vacuum b1, sock c1", ["vacuum > dog"])
}

// The dog, the vacuum and the sock eat each other in a circle. Its par is 5.
pub fn circle() -> Layout {
  layout_in(:cottage, "homework a2, dog b1, vacuum c2, sock d1", ["dog > vacuum", "sock > dog"])
}

pub const circle_at_par = [4, 1, 2, 2, 2]

// All eight things and nine arrows. Its par is 6, but with the homework on f4 it's too big to
// check.
pub fn full_house(homework: Str = "e3") -> Layout {
  others = "dog d3, vacuum d2, sock b3, cat d4, sandwich b4, duck a3, grandpa c2"
  layout_in(:manor, "homework {homework}, {others}", [
    "duck > vacuum", "cat > duck", "dog > duck", "sandwich > vacuum", "sock > homework",
    "grandpa > sock", "dog > sock",
  ])
}

// Puts the meals of the arrows with these numbers inside their eaters, whatever the rules say.
pub fn with_eaten(layout: Layout, numbers: [Int]) -> Layout {
  var next = copy layout
  for number in numbers {
    arrow = layout.arrows[number - 1]
    next.spots[Int(arrow.meal)] = :inside(arrow.eater)
  }

  next
}

// Once arrows 1 and 2 and the first five of these are eaten, all eight things are in one pile.
pub fn food_chain() -> Layout {
  places = "homework a2, dog b1, vacuum c1, sock d1, cat e1, sandwich b2, duck c2, grandpa d2"
  layout_in(:manor, places, [
    "duck > vacuum", "sock > cat", "grandpa > duck", "sandwich > dog", "cat > sandwich",
    "dog > grandpa", "sandwich > homework",
  ])
}
