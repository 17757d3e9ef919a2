// A position or a direction on the map, in pixels, with y pointing down.
pub data Vector { x: F64 = 0.0, y: F64 = 0.0 }
pub Vector is vector

pub fn Vector.new(x: F64, y: F64) -> Vector { Vector { x, y } }

pub fn Vector.dot(self, other: Vector) -> F64 { @x * other.x + @y * other.y }
pub fn Vector.length(self) -> F64 { @dot(self).sqrt() }
pub fn Vector.distance_to(self, other: Vector) -> F64 { (other - self).length() }
pub fn Vector.angle(self) -> F64 { @y.atan2(@x) }

// What's on the right hand of someone who faces this way.
pub fn Vector.right(self) -> Vector { Vector(-@y, @x) }

// A positive angle turns to the right.
pub fn Vector.turned(self, angle: F64) -> Vector { self * angle.cos() + @right() * angle.sin() }

// The same direction with a length of 1. Zero has no direction, and stays zero.
pub fn Vector.unit(self) -> Vector {
  if @length() == 0.0 { self } else { self / @length() }
}

// The point that's this share of the way to `other`.
pub fn Vector.blend(self, other: Vector, share: F64) -> Vector { self + (other - self) * share }
