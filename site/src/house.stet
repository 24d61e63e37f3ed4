// The floor of a house, and the single steps that can be taken on it.
import ./things { Thing }

// Every house is laid out on the same grid, whose tiles are numbered in reading order.
pub const max_columns = 6
pub const max_rows = 4
pub const tile_count = max_columns * max_rows

pub type Tile = Int where 0 <= it < tile_count

pub fn tile_at(column: Int, row: Int) -> Tile? {
  if 0 <= column < max_columns and 0 <= row < max_rows { row * max_columns + column } else { none }
}

pub fn column_of(tile: Tile) -> Int { tile % max_columns }
pub fn row_of(tile: Tile) -> Int { tile / max_columns }

// When several routes are equally short, the first of these directions wins.
pub type Direction = up | right | down | left

fn neighbor(tile: Tile, direction: Direction) -> Tile? {
  (column, row) = (column_of(tile), row_of(tile))
  match direction {
    :up => tile_at(column, row - 1)
    :right => tile_at(column + 1, row)
    :down => tile_at(column, row + 1)
    :left => tile_at(column - 1, row)
  }
}

pub type Room = hall | lounge | kitchen | bedroom | washroom
pub type Furniture = armchair | bed | plant | stove | dining_table | tub
pub type Ground = clear | puddle | furnished(Furniture) | outdoors
pub type Edge = open | wall | flap

// A square has two of its edges. The other two belong to the squares above it and to its left.
pub data Square {
  room: Room = :hall,
  ground: Ground = :outdoors,
  right: Edge = :open,
  below: Edge = :open,
}

pub data House { columns: Int, rows: Int, squares: [Square; tile_count], doormat: Tile }

// Where one step takes the walker, or none if the way is blocked.
pub fn House.step(self, walker: Thing, from: Tile, direction: Direction) -> Tile? {
  // It goes to the next tile that way, whenever the house lets it and at no other time.
  claim every to: Tile {
    (result == to) == (lies_toward(from, direction, to) and lets_pass(self, walker, from, to))
  }

  // Nothing jumps, cuts a corner or wraps around the edge of the grid.
  claim if result is some(to) {
    (column_of(to) - column_of(from)).abs() + (row_of(to) - row_of(from)).abs() == 1
  }

  // Nothing walks into the furniture or out of the house, and the homework never gets its feet wet.
  claim if result is some(to) {
    @squares[to].ground == :clear or (@squares[to].ground == :puddle and walker != :homework)
  }

  to = try neighbor(from, direction)
  edge = match direction {
    :up => @squares[to].below
    :right => @squares[from].right
    :down => @squares[from].below
    :left => @squares[to].right
  }

  if can_cross(walker, edge) and can_enter(walker, @squares[to].ground) { to } else { none }
}

fn can_cross(walker: Thing, edge: Edge) -> Bool {
  edge == :open or (edge == :flap and walker.fits_flaps)
}

fn can_enter(walker: Thing, ground: Ground) -> Bool {
  ground == :clear or (ground == :puddle and walker.wades)
}

// The rest of this file says what a step should be. It shares nothing with the code above, not even
// the table of things, so that a slip in one can't change both.
spec fn lies_toward(from: Tile, direction: Direction, to: Tile) -> Bool {
  match direction {
    :up => to == from - max_columns
    :right => to == from + 1 and to % max_columns != 0
    :down => to == from + max_columns
    :left => to == from - 1 and from % max_columns != 0
  }
}

spec fn lets_pass(house: House, walker: Thing, from: Tile, to: Tile) -> Bool {
  fits = match edge_between(house, from, to) {
    :open => true
    :wall => false
    :flap => walker is :homework | :sock | :cat | :sandwich | :duck
  }

  fits and match house.squares[to].ground {
    :clear => true
    :puddle => walker is :dog | :sock | :duck | :grandpa
    :furnished(_) | :outdoors => false
  }
}

// The edge between two neighbors is the same from either side.
spec fn edge_between(house: House, one: Tile, other: Tile) -> Edge {
  first = house.squares[min(one, other)]
  if (one - other).abs() == 1 { first.right } else { first.below }
}

// No wall or flap is one-way.
pub proof fn a_step_can_be_taken_back(
  house: House,
  walker: Thing,
  from: Tile,
  direction: Direction,
) {
  claim if house.squares[from].ground == :clear
      and house.step(walker, from, direction) is some(to) {
    any back: Direction { house.step(walker, to, back) == from }
  }
}
