// What a homemade puzzle is made of, and the rules that it has to obey.
import bytes { Bytes }
import json { Json }

import ./chart { Arrow, Chart }
import ./homes { Home }
import ./house { House, Tile }
import ./places { Place, Places }
import ./position { Position }
import ./things { Thing }

pub const max_arrows = 9
pub const regulars: List<Thing> = [:homework, :dog, :vacuum, :sock]

pub const usual_arrows: List<Arrow> = [
  Arrow { eater: :dog, meal: :homework },
  Arrow { eater: :vacuum, meal: :sock },
]

// A thing that's waiting is in the puzzle, but lost its tile in a change of house.
pub type Spot = absent | waiting | placed(Tile)

// Two puzzles are the same if their layouts are equal. The spots are in pecking order.
pub data Layout { home: Home, spots: [Spot; 8], arrows: List<Arrow> }
pub Layout is Bytes

pub type Title = Text where 1 <= it.char_count() <= 40

pub data Puzzle { title: Title, layout: Layout }
pub Puzzle is Json

pub type Fault =
  | missing(Thing)
  | outdoors
  | on_furniture
  | in_puddle(Thing)
  | on_mat
  | tile_taken
  | usual_arrow_changed
  | too_many_arrows
  | eats_itself
  | stranger(Thing)
  | joined_twice(Arrow)
  | homework_eats

pub fn Layout.spot(self, thing: Thing) -> Spot { @spots[Int(thing)] }

pub fn Layout.cast(self) -> List<Thing> { Thing.all.filter(thing => @spot(thing) != :absent) }

pub fn Layout.waiting(self) -> List<Thing> { Thing.all.filter(thing => @spot(thing) == :waiting) }

pub fn Layout.thing_on(self, tile: Tile) -> Thing? {
  Thing.all.first_where(thing => @spot(thing) == :placed(tile))
}

// The first rule that's broken, if any is.
pub fn Layout.fault(self) -> Fault? {
  claim (result is none) == @obeys_rules()

  @fault_in_spots() else @fault_in_arrows()
}

fn Layout.fault_in_spots(self) -> Fault? {
  claim (result is none) == every thing: Thing { @has_fair_spot(thing) }

  Thing.all.filter_map(thing => @fault_in_spot(thing)).first()
}

fn Layout.fault_in_spot(self, thing: Thing) -> Fault? {
  claim (result is none) == @has_fair_spot(thing)

  if @spot(thing) == :absent and regulars.has(thing) { return :missing(thing) }
  :placed(tile) = @spot(thing) else return none
  if Thing.all.any(other => other != thing and @spot(other) == :placed(tile)) { return :tile_taken }
  misfit(@home.house(), thing, tile)
}

// Why the thing can't start on this tile, even with the house to itself.
pub fn misfit(house: House, thing: Thing, tile: Tile) -> Fault? {
  claim (result is none) == may_start_on(house, thing, tile)

  match house.squares[tile].ground {
    :outdoors => :outdoors
    :furnished(_) => :on_furniture
    :puddle if not thing.wades => :in_puddle(thing)
    _ if thing == :homework and tile == house.doormat => :on_mat
    else => none
  }
}

fn Layout.fault_in_arrows(self) -> Fault? {
  claim (result is none) == @has_fair_arrows()

  if @arrows.size < 2 or @arrows[..2] != usual_arrows { return :usual_arrow_changed }
  if @arrows.size > max_arrows { return :too_many_arrows }
  for link, arrow in @arrows {
    if arrow.eater == arrow.meal { return :eats_itself }
    if arrow.eater == :homework { return :homework_eats }
    if @spot(arrow.eater) == :absent { return :stranger(arrow.eater) }
    if @spot(arrow.meal) == :absent { return :stranger(arrow.meal) }
    if @arrows[..link].has(arrow) or @arrows[..link].has(arrow.reversed()) {
      return :joined_twice(arrow)
    }
  }

  none
}

// This is none while a rule is broken, or a thing is waiting.
pub fn Layout.start(self) -> Position? {
  claim (result is not none) == (@obeys_rules() and @is_all_placed())
  claim if result is some(start) { @starts_at(start) }

  if @fault() is not none or not @waiting().is_empty() { return none }
  var chart = Chart(), places = Places()
  for link, arrow in @arrows {
    invariant chart.arrows == @arrows[..link]

    _ = chart.add(arrow)
  }

  for at, thing in Thing.all {
    invariant every other: Thing {
      if Int(other) < at and @spot(other) is :placed(tile) {
        places.get(other) == Place.floor(tile)
      } else {
        places.get(other) is none
      }
    }

    if @spot(thing) is :placed(tile) { places.put_on_floor(thing, tile) }
  }

  Position(chart, places)
}

// The layout of a game's start, in one of the six houses.
pub fn layout_of(house: House, start: Position) -> Layout {
  claim result.home.house() == house and result.arrows == start.chart.arrows
  claim every thing: Thing {
    result.spot(thing)
      == if start.places.floor_tile(thing) is some(tile) { Spot.placed(tile) } else { Spot.absent }
  }

  var spots = [Spot.absent; 8]
  for thing in Thing.all {
    if start.places.floor_tile(thing) is some(tile) { spots[Int(thing)] = :placed(tile) }
  }

  home = Home.all.first_where(it => it.house() == house) else panic("there's no such house")
  Layout { home, spots, arrows: start.chart.arrows }
}

// The rest of this file says what the rules are. It shares none of the lists or limits above.
pub spec fn Layout.obeys_rules(self) -> Bool {
  @has_fair_arrows() and every thing: Thing { @has_fair_spot(thing) }
}

spec fn Layout.has_fair_spot(self, thing: Thing) -> Bool {
  match @spot(thing) {
    :absent => thing is :cat | :sandwich | :duck | :grandpa
    :waiting => true
    :placed(tile) => may_start_on(@home.house(), thing, tile)
      and every other: Thing { other == thing or @spot(other) != @spot(thing) }
  }
}

pub spec fn may_start_on(house: House, thing: Thing, tile: Tile) -> Bool {
  ground = house.squares[tile].ground
  (ground == :clear or (ground == :puddle and thing is :dog | :sock | :duck | :grandpa))
    and not (thing == :homework and tile == house.doormat)
}

spec fn Layout.has_fair_arrows(self) -> Bool {
  2 <= @arrows.size <= 9
    and @arrows[0] == Arrow { eater: :dog, meal: :homework }
    and @arrows[1] == Arrow { eater: :vacuum, meal: :sock }
    and every link, arrow in @arrows {
      arrow.eater != arrow.meal
        and arrow.eater != :homework
        and @spot(arrow.eater) != :absent
        and @spot(arrow.meal) != :absent
        and every earlier in 0..link {
          @arrows[earlier] != arrow
            and @arrows[earlier] != Arrow { eater: arrow.meal, meal: arrow.eater }
        }
    }
}

pub spec fn Layout.is_all_placed(self) -> Bool {
  every thing: Thing { @spot(thing) != :waiting }
}

// The position has these numbered arrows, and these things on these tiles, and nothing else.
pub spec fn Layout.starts_at(self, start: Position) -> Bool {
  start.chart.arrows == @arrows and every thing: Thing {
    if @spot(thing) is :placed(tile) {
      start.places.get(thing) == Place.floor(tile)
    } else {
      start.places.get(thing) is none
    }
  }
}
