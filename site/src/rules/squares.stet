// The map is divided into squares, from its top left, and tracks are scrubbed a square at a time.
import ./grid { Cell }
import ./stencil { Bounds }
import ./vector { Vector }

pub const side = 60

// A square is named by its top left corner.
pub data Square { x: Int, y: Int }

// This is none for a point that's off the map.
pub fn Square.at(point: Vector) -> Square? { Square.around(try grid.cell_at(point)) }

pub fn Square.around(cell: Cell) -> Square {
  claim cell.tile < 0 or (result.has(cell) and result.x % 60 == 0 and result.y % 60 == 0)

  Square { x: cell.x() / side * side, y: cell.y() / side * side }
}

pub spec fn Square.has(self, cell: Cell) -> Bool {
  @x <= cell.x() < @x + 60 and @y <= cell.y() < @y + 60
}

pub fn Square.bounds(self) -> Bounds {
  Bounds { low: Vector(F64(@x), F64(@y)), high: Vector(F64(@x + side), F64(@y + side)) }
}
