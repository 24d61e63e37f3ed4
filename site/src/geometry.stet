// Points in the drawings, and where each tile is drawn.
import math { tau }
import ./house { Tile, column_of, row_of }

pub const tile_size = 100

pub data Point { x: F64, y: F64 }

// The point at this distance from the origin. Angles are in turns, clockwise from the right.
pub fn polar(distance: F64, turns: F64) -> Point {
  Point { x: distance * (turns * tau).cos(), y: distance * (turns * tau).sin() }
}

pub fn Point.plus(self, other: Point) -> Point { Point { x: @x + other.x, y: @y + other.y } }

// Both coordinates, as a path or a transform takes them.
pub fn Point.svg(self) -> Text { "{@x.to_fixed(1)} {@y.to_fixed(1)}" }

pub fn center_of(tile: Tile) -> Point {
  Point {
    x: F64(column_of(tile) * tile_size + tile_size / 2),
    y: F64(row_of(tile) * tile_size + tile_size / 2),
  }
}
