// Points in the drawings, and where each tile is drawn.
import math { tau }
import ./house { Tile, column_of, row_of }

pub const tile_size = 100

pub data Point { x: F64, y: F64 }

// The point at this distance from the origin. Angles are in turns, clockwise from the right.
pub fn polar(distance: F64, turns: F64) -> Point {
  Point { x: distance * (turns * tau).cos(), y: distance * (turns * tau).sin() }
}

pub fn Point.plus(self, other: Point) -> Point { Point { x: @x + other.x, y: @y + other.y } }

// The point that's this fraction of the way to the other.
pub fn Point.toward(self, other: Point, fraction: F64) -> Point {
  Point { x: @x + (other.x - @x) * fraction, y: @y + (other.y - @y) * fraction }
}

pub fn Point.distance_to(self, other: Point) -> F64 { (other.x - @x).hypot(other.y - @y) }

pub fn Point.degrees_to(self, other: Point) -> F64 {
  (other.y - @y).atan2(other.x - @x) * 360.0 / tau
}

// Both coordinates, as a path or a transform takes them.
pub fn Point.svg(self) -> Text { "{@x.to_fixed(1)} {@y.to_fixed(1)}" }

pub fn center_of(tile: Tile) -> Point {
  Point {
    x: F64(column_of(tile) * tile_size + tile_size / 2),
    y: F64(row_of(tile) * tile_size + tile_size / 2),
  }
}

// Whether the point is on the tile, and at least a tenth of a tile from each of its edges.
pub fn is_well_inside(point: Point, tile: Tile) -> Bool {
  center = center_of(tile)
  center.x - 40.0 <= point.x <= center.x + 40.0 and center.y - 40.0 <= point.y <= center.y + 40.0
}
