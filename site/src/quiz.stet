// Makes up new levels, by dealing things at random until the solver finds that one is worth
// playing.
import random { Rng }

import ./chart { Arrow }
import ./homes { Home }
import ./house { House, Tile }
import ./level { Level, numbered_quiz }
import ./places { Places }
import ./plays { is_shortest_win }
import ./position { Position }
import ./routes { Routes }
import ./solver { solve }
import ./things { Thing }
import ./usual_start { guests, regulars, usual_chart }

pub const last_quiz_number = 99_999

pub type QuizNumber = Int where 1 <= it <= last_quiz_number

const least_par = 5

// This is enough to find a par of five or six, and often more. Harder deals are thrown away.
const search_budget = 600

pub fn pop_quiz(number: Int) -> Level {
  // Every quiz can be won, and its par is the fewest reversals that do it.
  claim any moves: List<Size> {
    is_shortest_win(Routes(result.home.house()), result.start, moves) and moves.size == result.par
  }

  claim result.origin is :quiz(its_number) and its_number == number

  var rng = random.new(number)
  choices = [Home.bungalow, Home.cat_house, Home.flooded_house, Home.manor]
  home = choices[rng.below(choices.size)]
  routes = Routes(home.house())
  loop {
    start = deal(edit rng, routes.house)
    if solve(routes, start, search_budget) is :wins_by(moves) and moves.size >= least_par {
      return numbered_quiz(number, home, start, moves.size)
    }
  }
}

// Arrow 1 is between the first two regulars, and arrow 2 between the others. A guest joins those
// into one chain.
fn deal(edit rng: Rng, house: House) -> Position {
  guest = guests[rng.below(guests.size)]
  left = rng.sample(regulars[..2], 2)
  right = rng.sample(regulars[2..], 2)
  last_arrow = Arrow { eater: guest, meal: right[0] }

  var chart = usual_chart()
  _ = chart.add(Arrow { eater: guest, meal: left[1] })
  _ = chart.add(if rng.chance(0.5) { last_arrow } else { last_arrow.reversed() })
  Position(chart, scatter(edit rng, house, left + [guest] + right))
}

fn scatter(edit rng: Rng, house: House, cast: [Thing]) -> Places {
  var free = List<Tile>()
  for tile, square in house.squares {
    if square.ground == :clear and tile != house.doormat { free.push(tile) }
  }

  var places = Places()
  for at, tile in rng.sample(free, cast.size) { places.put_on_floor(cast[at], tile) }
  places
}
