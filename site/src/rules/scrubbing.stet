// A square is scrubbed in short strokes, one to a tick. They go across it and back in rows, so the
// painter can walk along with them.
import ./grid { Cell }
import ./painter { Painter }
import ./pavement { Pavement, pigment_count }
import ./plan { Plan }
import ./squares { Square }
import ./vector { Vector }
import ./vehicle { Vehicle }

const stroke_width = 2
const stroke_height = 15
const strokes_a_row = squares.side / stroke_width
pub const stroke_count = strokes_a_row * (squares.side / stroke_height)

pub type Stroke = Int where 0 <= it < stroke_count

// Why a square can't be ordered.
pub type ScrubRefusal = tools_down | nothing_to_scrub | out_of_water

fn cells_in(square: Square, stroke: Stroke) -> List<Cell> {
  claim every cell in result { square.has(cell) }

  (row, step) = (stroke / strokes_a_row, stroke % strokes_a_row)
  column = if row % 2 == 0 { step } else { strokes_a_row - 1 - step }
  (x, y) = (square.x + column * stroke_width, square.y + row * stroke_height)
  List.filled_by(stroke_width * stroke_height, i => {
    grid.cell_at_pixel(x + i % stroke_width, y + i / stroke_width)
  })
}

// Walks up to a stroke, and returns true if it's within reach and no vehicle is over any of it.
pub fn get_ready(
  edit worker: Painter,
  square: Square,
  stroke: Stroke,
  vehicles: [Vehicle],
) -> Bool {
  points = cells_in(square, stroke).map(cell => Vector(F64(cell.x()) + 0.5, F64(cell.y()) + 0.5))
  middle = points[0].blend(points[points.size - 1], 0.5)
  worker.walk_up_to(middle, vehicles)
  if not worker.can_reach(middle) { return false }
  if points.any(point => painter.is_covered(point, vehicles)) { return false }

  worker.activity = :scrubbing
  worker.face(middle - worker.position)
  true
}

// The road is as it was, except that some paint may have gone from this square, in a color that the
// plan doesn't have there. Each cell is wet for just as long as it was.
pub spec fn only_stray_paint_went(
  was: Pavement,
  road: Pavement,
  square: Square,
  wanted: Plan,
) -> Bool {
  every pigment in 0..pigment_count {
    (earlier, left) = (was.layers[pigment], road.layers[pigment])
    left.tiles.keys() == earlier.tiles.keys() and every cell: Cell {
      is_fair = square.has(cell) and wanted.finished.layers[pigment].depth(cell) == 0
      (left.depth(cell) == earlier.depth(cell) or (is_fair and left.depth(cell) == 0))
        and every now: u32 { left.is_wet(cell, now) == earlier.is_wet(cell, now) }
    }
  }
}

// Takes all the stray paint off the cells of one stroke.
pub fn wipe(square: Square, stroke: Stroke, wanted: Plan, edit road: Pavement) {
  claim only_stray_paint_went(old road, road, square, wanted)
  claim every pigment in 0..pigment_count {
    road.layers[pigment].total() <= (old road).layers[pigment].total()
  }

  for cell in cells_in(square, stroke) {
    for pigment in 0..pigment_count {
      if road.layers[pigment].depth(cell) > 0 and wanted.is_stray(pigment, cell) {
        road.layers[pigment].set_depth(cell, 0)
      }
    }
  }
}
