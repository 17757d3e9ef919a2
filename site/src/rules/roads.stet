// The shape of the intersection. It has four arms that are alike, and traffic keeps to the right.
//
// A place on an arm is given by `along`, which is negative on the way in and 0 at the center, and
// by `offset`, which is how far it is to the right of the middle of the road.
import math { pi }
import ./grid
import ./vector { Vector }

pub const center = Vector(F64(grid.width) / 2.0, F64(grid.height) / 2.0)
pub const half_width = 112.0
pub const corner_radius = 28.0

// Where traffic waits for a green light.
pub const signal_line = -188.0

// `heading` is the way that traffic goes as it comes in by that arm.
pub table Arm | heading: Vector {
  west        | Vector(1.0, 0.0)
  north       | Vector(0.0, 1.0)
  east        | Vector(-1.0, 0.0)
  south       | Vector(0.0, -1.0)
}

// The avenue runs from west to east, and the street crosses it.
pub fn Arm.is_avenue(self) -> Bool { self is :west | :east }

// How far it is from the center to the edge of the map.
pub fn Arm.length(self) -> F64 {
  if @is_avenue() { center.x } else { center.y }
}

pub fn Arm.point(self, along: F64, offset: F64) -> Vector {
  center + @heading * along + @heading.right() * offset
}

pub fn is_on_road(point: Vector) -> Bool {
  (x, y) = ((point.x - center.x).abs(), (point.y - center.y).abs())
  corner = half_width + corner_radius
  is_in_corner = max(x, y) < corner and Vector(corner - x, corner - y).length() >= corner_radius
  grid.is_on_map(point) and (min(x, y) <= half_width or is_in_corner)
}

pub type Turn = straight | left | right

// A way through the intersection. It follows the curbs, and knows nothing about lanes.
pub data Route { arm: Arm, turn: Turn = :straight }

// The offset of the point that a turn goes round.
fn Route.pivot(self) -> F64 {
  if @turn == :right { half_width + corner_radius } else { -half_width }
}

// Here `along` is measured on the middle of the road, as that bends with the route.
pub fn Route.point(self, along: F64, offset: F64) -> Vector {
  radius = @pivot().abs()
  if @turn == :straight or along <= -radius { return @arm.point(along, offset) }
  angle = min((along + radius) / radius, pi / 2.0)
  heading = @arm.heading.turned(angle.copysign(@pivot()))
  beyond_bend = along + radius - angle * radius
  @arm.point(-radius, @pivot()) + heading.right() * (offset - @pivot()) + heading * beyond_bend
}

// The `along` and the `offset` of a point, which undoes `point`.
pub fn Route.locate(self, point: Vector) -> (F64, F64) {
  along = (point - center).dot(@arm.heading)
  offset = (point - center).dot(@arm.heading.right())
  (start, end) = @bend()
  if @turn == :straight or along <= start { return (along, offset) }

  // From the pivot, x is toward where the bend starts and y is toward where it ends.
  side = 1.0.copysign(@pivot())
  spoke = Vector((@pivot() - offset) * side, along - start)
  if spoke.x <= 0.0 { return (end - spoke.x, @pivot() - spoke.y * side) }
  (start + spoke.angle() * @pivot().abs(), @pivot() - spoke.length() * side)
}

// What `along` comes to after driving this distance. It grows faster on the inside of a bend, and
// only a part of the distance may be in the bend.
pub fn Route.onward(self, along: F64, offset: F64, distance: F64) -> F64 {
  if @turn == :straight { return along + distance }
  (start, end) = @bend()
  pace = @pivot().abs() / (offset - @pivot()).abs()
  to_bend = max(start - along, 0.0)
  in_bend = max(min(distance - to_bend, (end - along - to_bend) / pace), 0.0)
  along + distance + in_bend * (pace - 1.0)
}

// How far along a turn's bend starts and ends.
fn Route.bend(self) -> (F64, F64) {
  radius = @pivot().abs()
  (-radius, radius * pi / 2.0 - radius)
}

// A left turn is wide enough to take at full speed.
pub fn Route.is_tight_at(self, along: F64) -> Bool {
  (start, end) = @bend()
  @turn == :right and start < along < end
}
