// What a homemade puzzle is made of, and the rules that it has to obey.
import bytes { Bytes }
import json { Json }

import ./chart { Arrow, Chart }
import ./homes { Home }
import ./house { House, Tile }
import ./places { Place, Places }
import ./position { Position, same_positions_move_alike }
import ./routes { Routes }
import ./things { Thing }
import ./titles { Title }
import ./usual_start { regulars, usual_arrows }

part proofs/layout

pub const max_arrows = 9
const max_depth_inside = Thing.all.size - 1

// A thing that's waiting is in the puzzle, but has no tile yet. One that's inside another is
// already eaten. That's all there is to an arrow's switch, so no meal can have two of them on.
pub type Spot = absent | waiting | placed(Tile) | inside(Thing)

// Two puzzles are the same if their layouts are equal. The spots are in pecking order.
pub data Layout { home: Home, spots: [Spot; 8], arrows: List<Arrow> }
pub Layout is Bytes

pub data Puzzle { title: Title, layout: Layout }
pub Puzzle is Json

pub type Fault =
  | missing(Thing)
  | outdoors
  | on_furniture
  | in_puddle(Thing)
  | on_mat
  | tile_taken
  | not_a_meal(Arrow)
  | inside_itself
  | eaten_by_another(Arrow)
  | usual_arrow_changed
  | too_many_arrows
  | eats_itself
  | stranger(Thing)
  | joined_twice(Arrow)
  | homework_eats

pub fn Layout.spot(self, thing: Thing) -> Spot { @spots[Int(thing)] }

pub fn Layout.cast(self) -> List<Thing> { Thing.all.filter(thing => @spot(thing) != :absent) }

pub fn Layout.waiting(self) -> List<Thing> { Thing.all.filter(thing => @spot(thing) == :waiting) }

pub fn Layout.thing_on(self, tile: Tile) -> Thing? {
  Thing.all.first_where(thing => @spot(thing) == :placed(tile))
}

// Whether the arrow's switch is on.
pub fn Layout.is_already_eaten(self, arrow: Arrow) -> Bool {
  @spot(arrow.meal) == :inside(arrow.eater)
}

// The outermost thing that a thing is in, or else itself, and the number of stomachs between them.
data Nesting { outermost: Thing, depth: Size }

// This is none if the chain of eaters is longer than the limit, as it is if it goes in a circle.
fn Layout.nesting(self, thing: Thing, limit: Size = max_depth_inside) -> Nesting? {
  claim (result is not none) == @is_at_most_deep(thing, limit)
  claim if result is some(found) {
    found.depth <= limit
      and @spot(found.outermost) is not :inside(_)
      and (found.depth == 0) == (@spot(thing) is not :inside(_))
  }

  decreases limit

  :inside(eater) = @spot(thing) else return Nesting { outermost: thing, depth: 0 }
  if limit == 0 { return none }
  outer = try @nesting(eater, limit: limit - 1)
  Nesting { ..outer, depth: outer.depth + 1 }
}

// The first rule that's broken, if any is.
pub fn Layout.fault(self) -> Fault? {
  claim (result is none) == @obeys_rules()

  @fault_in_spots() else @fault_in_arrows()
}

fn Layout.fault_in_spots(self) -> Fault? {
  claim (result is none) == every thing: Thing { @has_fair_spot(thing) }

  Thing.all.filter_map(thing => @fault_in_spot(thing)).first()
}

fn Layout.fault_in_spot(self, thing: Thing) -> Fault? {
  claim (result is none) == @has_fair_spot(thing)

  if @spot(thing) == :absent and regulars.has(thing) { return :missing(thing) }
  if @spot(thing) is :inside(eater) {
    arrow = Arrow { eater, meal: thing }
    if not @arrows.has(arrow) { return :not_a_meal(arrow) }
    if @nesting(thing) is none { return :inside_itself }
  }

  :placed(tile) = @spot(thing) else return none
  if Thing.all.any(other => other != thing and @spot(other) == :placed(tile)) { return :tile_taken }
  misfit(@home.house(), thing, tile)
}

// Why the thing can't start on this tile, even with the house to itself.
pub fn misfit(house: House, thing: Thing, tile: Tile) -> Fault? {
  claim (result is none) == may_start_on(house, thing, tile)

  match house.squares[tile].ground {
    :outdoors => :outdoors
    :furnished(_) => :on_furniture
    :puddle if not thing.wades => :in_puddle(thing)
    _ if thing == :homework and tile == house.doormat => :on_mat
    else => none
  }
}

fn Layout.fault_in_arrows(self) -> Fault? {
  claim (result is none) == @has_fair_arrows()

  if @arrows.size < 2 or @arrows[..2] != usual_arrows { return :usual_arrow_changed }
  if @arrows.size > max_arrows { return :too_many_arrows }
  for index, arrow in @arrows {
    if arrow.eater == arrow.meal { return :eats_itself }
    if arrow.eater == :homework { return :homework_eats }
    if @spot(arrow.eater) == :absent { return :stranger(arrow.eater) }
    if @spot(arrow.meal) == :absent { return :stranger(arrow.meal) }
    if @arrows[..index].has(arrow) or @arrows[..index].has(arrow.reversed()) {
      return :joined_twice(arrow)
    }
  }

  none
}

// This is none while a rule is broken, or a thing is waiting.
pub fn Layout.start(self) -> Position? {
  claim (result is not none) == (@obeys_rules() and @is_all_placed())
  claim if result is some(start) { @starts_at(start) }

  // No puzzle is won before it's begun, even with the homework inside something on the mat.
  claim if result is some(start) { not start.is_won(@home.house()) }

  if @fault() is not none or not @waiting().is_empty() { return none }
  var chart = Chart()
  for index, arrow in @arrows {
    invariant chart.arrows == @arrows[..index]

    _ = chart.add(arrow)
  }

  prove every thing: Thing { @spot(thing) == :absent or @tile_under(thing) is not none } by {
    outermost_is_present(self, thing, max_depth_inside)
  }

  Position(chart, @places())
}

// Where everything starts, leaving out whatever is waiting and all that's inside it. Each meal is
// put on its eater's tile and swallowed there as it would be in play, so the deepest goes first.
pub fn Layout.places(self) -> Places {
  claim every thing: Thing { result.get(thing) == @place_after_meals(thing, 0) }

  // A meal is one deeper than its eater, which is therefore still on the floor when it eats.
  prove every meal: Thing {
    if @spot(meal) is :inside(eater) and @nesting(meal) is some(inner) {
      @nesting(eater) is some(outer)
        and outer.outermost == inner.outermost
        and outer.depth + 1 == inner.depth
    }
  }

  var places = Places()
  for at, thing in Thing.all {
    invariant every other: Thing {
      if Int(other) < at {
        places.get(other) == @place_after_meals(other, max_depth_inside)
      } else {
        places.get(other) is none
      }
    }

    if @tile_under(thing) is some(tile) { places.put_on_floor(thing, tile) }
  }

  for depth in reverse 1..=max_depth_inside {
    // All the deeper meals have been swallowed, and no others.
    invariant every thing: Thing { places.get(thing) == @place_after_meals(thing, depth) }

    for at, meal in Thing.all {
      invariant every thing: Thing {
        places.get(thing)
          == @place_after_meals(thing, if Int(thing) < at { depth - 1 } else { depth })
      }

      :inside(eater) = @spot(meal) else continue
      if @nesting(meal)?.depth == depth and @tile_under(meal) is not none {
        places.swallow(eater, meal)
      }
    }
  }

  places
}

// Where a thing is once the meals that are deeper than this have been swallowed.
spec fn Layout.place_after_meals(self, thing: Thing, depth: Int) -> Place? {
  tile = @tile_under(thing) else return none
  if @spot(thing) is :inside(eater) and @nesting(thing) is some(found) and found.depth > depth {
    Place.inside(eater)
  } else {
    Place.floor(tile)
  }
}

fn Layout.tile_under(self, thing: Thing) -> Tile? {
  if @spot((try @nesting(thing)).outermost) is :placed(tile) { tile } else { none }
}

// If play ever gets things to where a layout starts them, it goes on from there just as the layout
// does. So a meal that's already eaten can't be told from one that was swallowed in play.
pub proof fn eaten_meals_behave_as_swallowed_ones(
  layout: Layout,
  routes: Routes,
  played: Position,
  index: Size,
) {
  require layout.starts_at(played) and index < layout.arrows.size
  claim if layout.start() is some(start) {
    start.is_same_as(played) and start.after(routes, index).is_same_as(played.after(routes, index))
  }

  if layout.start() is some(start) { same_positions_move_alike(routes, start, played, index) }
}

// The layout of a game's start.
pub fn layout_of(home: Home, start: Position) -> Layout {
  claim result.home == home and result.arrows == start.chart.arrows
  claim result.starts_at(start) and result.is_all_placed()

  var spots = [Spot.absent; 8]
  for thing in Thing.all {
    spots[Int(thing)] = match start.places.get(thing) {
      none => :absent
      some(:floor(tile)) => :placed(tile)
      some(:inside(eater)) => :inside(eater)
    }
  }

  Layout { home, spots, arrows: start.chart.arrows }
}

// The rest of this file says what the rules are. It shares none of the lists or limits above.
pub spec fn Layout.obeys_rules(self) -> Bool {
  @has_fair_arrows() and every thing: Thing { @has_fair_spot(thing) }
}

spec fn Layout.has_fair_spot(self, thing: Thing) -> Bool {
  match @spot(thing) {
    :absent => thing is :cat | :sandwich | :duck | :grandpa
    :waiting => true
    :placed(tile) => may_start_on(@home.house(), thing, tile)
      and every other: Thing { other == thing or @spot(other) != @spot(thing) }
    :inside(eater) => @arrows.has(Arrow { eater, meal: thing }) and @is_at_most_deep(thing, 7)
  }
}

// There are eight things, so a chain of more than seven eaters has one that's inside itself.
pub spec fn Layout.is_at_most_deep(self, thing: Thing, stomachs: Int) -> Bool {
  decreases stomachs

  if @spot(thing) is :inside(eater) { stomachs > 0 and @is_at_most_deep(eater, stomachs - 1) }
}

pub spec fn may_start_on(house: House, thing: Thing, tile: Tile) -> Bool {
  ground = house.squares[tile].ground
  (ground == :clear or (ground == :puddle and thing is :dog | :sock | :duck | :grandpa))
    and not (thing == :homework and tile == house.doormat)
}

spec fn Layout.has_fair_arrows(self) -> Bool {
  2 <= @arrows.size <= 9
    and @arrows[0] == Arrow { eater: :dog, meal: :homework }
    and @arrows[1] == Arrow { eater: :vacuum, meal: :sock }
    and every index, arrow in @arrows {
      arrow.eater != arrow.meal
        and arrow.eater != :homework
        and @spot(arrow.eater) != :absent
        and @spot(arrow.meal) != :absent
        and every earlier in 0..index {
          @arrows[earlier] != arrow
            and @arrows[earlier] != Arrow { eater: arrow.meal, meal: arrow.eater }
        }
    }
}

pub spec fn Layout.is_all_placed(self) -> Bool {
  every thing: Thing { @spot(thing) != :waiting }
}

// The position has these numbered arrows, and these things on these tiles or in these eaters, and
// nothing else.
pub spec fn Layout.starts_at(self, start: Position) -> Bool {
  start.chart.arrows == @arrows and every thing: Thing {
    match @spot(thing) {
      :placed(tile) => start.places.get(thing) == Place.floor(tile)
      :inside(eater) => start.places.get(thing) == Place.inside(eater)
      :absent | :waiting => start.places.get(thing) is none
    }
  }
}
