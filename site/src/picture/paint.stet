// A picture of the pavement's paint, with a pixel for each cell. It shows the same cells that the
// drivers and the score read.
import browser
import ../rules/grid { tile_area, tile_side }
import ../rules/pavement { Pavement, Pigment, Tile }
import ./shapes { Pen }

// `revisions` says which version of each tile has been drawn.
pub type Sheet { pub readonly pen: Pen, revisions: Map<Int, Int> = Map() }

pub fn Sheet.new(road: Pavement) -> Sheet {
  var sheet = Sheet { pen: shapes.new_pen(grid.width, grid.height) }
  sheet.refresh(road)
  sheet
}

// Redraws the tiles that have changed.
pub fn Sheet.refresh(edit self, road: Pavement) {
  var latest = Map<Int, Int>()
  for layer in road.layers {
    for at, tile in layer.tiles { latest.get_or_insert(at, 0) += tile.revision }
  }

  for at, revision in latest {
    if @revisions.get(at) == revision { continue }
    corner = grid.corner_of(at)
    @pen.put_image_data(
      ImageData(Uint8ClampedArray(pixels_of(road, at)), tile_side),
      corner.x,
      corner.y,
    )
  }

  @revisions = latest
}

// Where colors share a cell, they mix in proportion to their depths.
fn pixels_of(road: Pavement, at: Int) -> List<u8> {
  var sums = List.filled(4 * tile_area, i32(0))
  for pigment in Pigment.all {
    tile = road.layers[Int(pigment)].tiles.get(at) else continue
    weights = [i32(pigment.r), i32(pigment.g), i32(pigment.b), 1]
    for i in 0..sums.size { sums[i] += weights[i % 4] * tile.depths[i / 4] }
  }

  var pixels = List.filled(4 * tile_area, u8(0))
  for i in 0..sums.size by 4 {
    depth = sums[i + 3]
    if depth == 0 { continue }
    for channel in i..i + 3 { pixels[channel] = u8(sums[channel] / depth) }
    pixels[i + 3] = u8(pavement.opacity(u8(min(depth, 255))) * 255 / 100)
  }

  pixels
}
