// The map is a grid of cells, one to a pixel. They're grouped into square tiles, so that the page
// only has to copy and redraw the few tiles that change in a frame.
import ./vector { Vector }

pub const width = 1080
pub const height = 720
pub const tile_side = 24
pub const tile_area = tile_side * tile_side
const tiles_across = width / tile_side

pub type CellIndex = Int where 0 <= it < tile_area
pub data Cell { tile: Int, index: CellIndex }

pub fn Cell.x(self) -> Int { @tile % tiles_across * tile_side + @index % tile_side }
pub fn Cell.y(self) -> Int { @tile / tiles_across * tile_side + @index / tile_side }

// This is none for a point that's off the map.
pub fn cell_at(point: Vector) -> Cell? {
  if not is_on_map(point) { return none }
  x = point.x.floor().to_int_clamped(0, width - 1)
  y = point.y.floor().to_int_clamped(0, height - 1)
  cell_at_pixel(x, y)
}

pub fn cell_at_pixel(x: Int, y: Int) -> Cell {
  require 0 <= x < width, 0 <= y < height
  claim result.x() == x and result.y() == y

  Cell {
    tile: y / tile_side * tiles_across + x / tile_side,
    index: y % tile_side * tile_side + x % tile_side,
  }
}

pub fn is_on_map(point: Vector) -> Bool {
  0.0 <= point.x < F64(width) and 0.0 <= point.y < F64(height)
}

// The top left corner of a tile.
pub fn corner_of(tile: Int) -> Vector {
  Vector(F64(tile % tiles_across * tile_side), F64(tile / tiles_across * tile_side))
}
