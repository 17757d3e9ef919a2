// The paint that's really on the road, whether a painter or a tire put it there.
import ./grid { Cell, tile_area }
import ./ticks
import ./vector { Vector }

pub const fresh_depth = 240
pub const drying_time = 14 * ticks.per_second

// Paint that's thinner than this is too faint for a driver to notice.
const visible_depth = 5

pub table Pigment | r: Int | g: Int | b: Int {
  white           | 250    | 250    | 244
  yellow          | 255    | 200    | 36
  green           | 44     | 196    | 120
  red             | 232    | 72     | 60
}

pub const pigment_count = 4

pub type Tile {
  pub readonly depths: [u8; tile_area] = [0; tile_area],
  pub readonly dries_at: [u32; tile_area] = [0; tile_area],
  // This changes whenever the paint does, which tells the page what to redraw.
  pub readonly revision: u32 = 0,
}

// All the paint of one color. A tile that has never had any is left out.
pub type Layer { pub readonly tiles: Map<Int, Tile> = Map() }

spec fn Tile.total(self) -> Int { @depths.sum(depth => Int(depth)) }

pub spec fn Layer.total(self) -> Int { @tiles.values().sum(tile => tile.total()) }

pub fn Layer.depth(self, cell: Cell) -> u8 {
  tile = @tiles.get(cell.tile) else return 0
  tile.depths[cell.index]
}

pub fn Layer.is_wet(self, cell: Cell, now: u32) -> Bool {
  tile = @tiles.get(cell.tile) else return false
  now < tile.dries_at[cell.index]
}

pub fn Layer.set_depth(edit self, cell: Cell, depth: u8) {
  claim @depth(cell) == depth
  claim @total() == old @total() - old @depth(cell) + depth
  claim every other: Cell { other == cell or @depth(other) == (old self).depth(other) }
  claim every other: Cell {
    every now: u32 { @is_wet(other, now) == (old self).is_wet(other, now) }
  }

  edit tile = @tiles.get_or_insert(cell.tile, Tile {})
  tile.depths[cell.index] = depth
  tile.revision = tile.revision +% 1
}

// Lays a fresh coat. This is the only way in which paint gets wet.
pub fn Layer.coat(edit self, cell: Cell, now: u32) {
  claim @depth(cell) == fresh_depth
  claim every tick: u32 { @is_wet(cell, tick) == (tick < now + drying_time) }
  claim every other: Cell { other == cell or @depth(other) == (old self).depth(other) }
  claim every other: Cell {
    other == cell or every tick: u32 { @is_wet(other, tick) == (old self).is_wet(other, tick) }
  }

  @set_depth(cell, fresh_depth)
  if edit @tiles.get(cell.tile) is some(tile) { tile.dries_at[cell.index] = now + drying_time }
}

// There's a layer for each pigment.
pub data Pavement { layers: [Layer; pigment_count] }

pub fn Pavement.new() -> Pavement {
  Pavement { layers: [Layer {}, Layer {}, Layer {}, Layer {}] }
}

pub fn Pavement.depth(self, cell: Cell, pigment: Pigment) -> u8 {
  @layers[Int(pigment)].depth(cell)
}

pub fn Pavement.coat(edit self, cell: Cell, pigment: Pigment, now: u32) {
  @layers[Int(pigment)].coat(cell, now)
}

// The color that a driver sees here, which is that of the thickest paint.
pub fn Pavement.color_at(self, cell: Cell) -> Pigment? {
  claim (result is none) == every pigment: Pigment { @depth(cell, pigment) < visible_depth }
  claim if result is some(color) {
    every pigment: Pigment { @depth(cell, pigment) <= @depth(cell, color) }
  }

  var seen: Pigment? = none, thickest: u8 = visible_depth
  for pigment in Pigment.all {
    depth = @depth(cell, pigment)
    if depth >= thickest { (seen, thickest) = (pigment, depth) }
  }

  seen
}

pub fn color_seen(road: Pavement, point: Vector) -> Pigment? {
  road.color_at(try grid.cell_at(point))
}

pub fn is_painted(road: Pavement, point: Vector) -> Bool { color_seen(road, point) is not none }

// How much of the asphalt this depth of paint hides, in percent. Even a thin film shows well.
pub fn opacity(depth: u8) -> Int {
  claim 0 <= result <= 100
  claim (result == 0) == (depth == 0)
  claim (result == 100) == (depth >= fresh_depth)

  min(100, Int(depth) * 110 / (Int(depth) + 24))
}
