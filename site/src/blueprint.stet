// Reads a house from a drawing like this one:
//
//     +--+--+--+
//     |kS k.:hD|
//     +  +  +--+
//     |k. k~ l.|
//     +--+--+--+
//
// A square is a letter for its room, and then a mark for what's on it. Colons are a cat flap, and
// D is the mat at the front door. Blueprints are only written in the source, so a bad one panics.
import ./house { Edge, Ground, House, Room, Square, Tile, column_of, row_of, tile_at, tile_count }

pub fn build(blueprint: Str) -> House {
  lines = blueprint.lines()
  (columns, rows) = (lines[0].size / 3, lines.size / 2)
  var squares = [Square {}; tile_count]
  var doormat: Tile? = none
  for row in 0..rows {
    for column in 0..columns {
      tile = tile_at(column, row) else panic("the house is too large")
      (x, y) = (column * 3 + 1, row * 2 + 1)
      if lines[y][x + 1] == 'D' { doormat = tile }
      squares[tile] = Square {
        room: room_for(lines[y][x]) else panic("unknown room"),
        ground: ground_for(lines[y][x + 1]) else panic("unknown mark"),
        right: edge_for(lines[y][x + 2]),
        below: edge_for(lines[y + 1][x]),
      }
    }
  }

  House { columns, rows, squares, doormat: doormat else panic("the house has no front door") }
}

// Tiles are named like a spreadsheet's cells, so "a1" is at the top left and "b1" is to its right.
pub fn tile_named(name: Str) -> Tile {
  tile_at(Int(name[0] - 'a'), Int(name[1] - '1')) else panic("no such tile")
}

pub fn name_of_tile(tile: Tile) -> Text {
  "{"abcdef"[column_of(tile)..column_of(tile) + 1]}{row_of(tile) + 1}"
}

table room_for(letter: u8) -> Room? {
  'h'  => :hall
  'l'  => :lounge
  'k'  => :kitchen
  'b'  => :bedroom
  'w'  => :washroom
  else => none
}

table ground_for(mark: u8) -> Ground? {
  '.' or 'D' => :clear
  '~'        => :puddle
  'A'        => :furnished(:armchair)
  'B'        => :furnished(:bed)
  'P'        => :furnished(:plant)
  'S'        => :furnished(:stove)
  'T'        => :furnished(:dining_table)
  'W'        => :furnished(:tub)
  else       => none
}

table edge_for(mark: u8) -> Edge {
  ' '  => :open
  ':'  => :flap
  else => :wall
}
