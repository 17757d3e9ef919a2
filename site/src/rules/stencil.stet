// The shapes of road markings. In a stencil, x is `along` an arm and y is the `offset`.
import ./vector { Vector }

pub data Bounds { low: Vector, high: Vector }

pub fn Bounds.around(points: [Vector]) -> Bounds {
  var low = points[0], high = points[0]
  for point in points {
    low = Vector(min(low.x, point.x), min(low.y, point.y))
    high = Vector(max(high.x, point.x), max(high.y, point.y))
  }

  Bounds { low, high }
}

pub fn Bounds.middle(self) -> Vector { @low.blend(@high, 0.5) }
pub fn Bounds.size(self) -> Vector { @high - @low }

// This is negative for a point that's inside.
pub fn Bounds.gap_to(self, point: Vector) -> F64 {
  max(max(@low.x - point.x, point.x - @high.x), max(@low.y - point.y, point.y - @high.y))
}

// A convex polygon.
type Shape { corners: List<Vector> }

fn box(x: F64, y: F64, to_x: F64, to_y: F64) -> Shape {
  Shape { corners: [Vector(x, y), Vector(to_x, y), Vector(to_x, to_y), Vector(x, to_y)] }
}

fn Shape.has(self, point: Vector) -> Bool {
  var sides = 0
  for i, from in @corners {
    edge = @corners[(i + 1) % @corners.size] - from
    if edge.right().dot(point - from) > 0.0 { sides += 1 }
  }

  sides == 0 or sides == @corners.size
}

// The middle of each cell in the shape, from one end of its longer side to the other.
fn Shape.points(self) -> List<Vector> {
  bounds = Bounds.around(@corners)
  (wide, tall) = (bounds.size().x.to_int_clamped(), bounds.size().y.to_int_clamped())
  var points = List<Vector>()
  for i in 0..wide * tall {
    (x, y) = if wide >= tall { (i / tall, i % tall) } else { (i % wide, i / wide) }
    point = bounds.low + Vector(F64(x) + 0.5, F64(y) + 0.5)
    if @has(point) { points.push(point) }
  }

  points
}

// The shapes don't overlap.
pub type Stencil { shapes: List<Shape>, holes: List<Shape> = [] }

// The points to spray, in the order in which a painter does them.
pub fn Stencil.points(self) -> List<Vector> {
  @shapes.flat_map(shape => shape.points()).filter(point => not @holes.any(hole => hole.has(point)))
}

// Lines end here, just short of the crosswalk.
const line_end = -176.0

pub fn double_line(length: F64) -> Stencil {
  Stencil {
    shapes: [box(-length, -4.0, line_end, 4.0)],
    holes: [box(-length, -1.0, line_end, 1.0)],
  }
}

pub fn dashed_line(length: F64, offset: F64) -> Stencil {
  var dashes = List<Shape>(), start = -length
  while start + 22.0 < line_end - 8.0 {
    dashes.push(box(start, offset - 2.0, start + 22.0, offset + 2.0))
    start += 36.0
  }

  Stencil { shapes: dashes }
}

// The part of a crosswalk between two offsets. On the way in, it has its part of the stop bar.
pub fn crosswalk(from: F64, to: F64) -> Stencil {
  var shapes = List<Shape>()
  if from > 0.0 { shapes.push(box(line_end - 8.0, from, line_end, to)) }
  for stripe in 0..10 {
    edge = -109.0 + 23.0 * F64(stripe)
    if from <= edge < to { shapes.push(box(-168.0, edge, -134.0, edge + 11.0)) }
  }

  Stencil { shapes }
}

// Arrows are always this far along an arm, which is where drivers look for them.
pub const arrow_tail = -254.0

// An arrow that points ahead, with a branch to the right if `side` is 1, or to the left if it's -1.
pub fn arrow(offset: F64, side: F64) -> Stencil {
  var shapes: List<Shape> = [
    box(0.0, -10.0, 34.0, -2.0),
    box(12.0, -2.0, 20.0, 5.0),
    Shape { corners: [Vector(5.0, 5.0), Vector(27.0, 5.0), Vector(16.0, 17.0)] },
    Shape { corners: [Vector(34.0, -16.0), Vector(34.0, 4.0), Vector(52.0, -6.0)] },
  ]

  for edit shape in shapes {
    shape.corners =
      shape.corners.map(corner => Vector(arrow_tail + corner.x, offset + corner.y * side))
  }

  Stencil { shapes }
}

pub fn bike_lane(offset: F64) -> Stencil {
  Stencil { shapes: [box(-300.0, offset - 8.0, -190.0, offset + 8.0)] }
}

// A red pad, with the word BUS left bare in block letters.
pub fn bus_stop(offset: F64) -> Stencil {
  letters = ["##. #.# ###", "#.# #.# #..", "##. #.# ###", "#.# #.# ..#", "##. ### ###"]
  var holes = List<Shape>()
  for row, line in letters {
    for column, letter in line.bytes {
      (x, y) = (-452.0 + 4.0 * F64(column), offset - 10.0 + 4.0 * F64(row))
      if letter == '#' { holes.push(box(x, y, x + 4.0, y + 4.0)) }
    }
  }

  Stencil { shapes: [box(-466.0, offset - 17.0, -394.0, offset + 17.0)], holes }
}
