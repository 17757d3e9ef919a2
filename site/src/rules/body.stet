import ./vector { Vector }

// The rectangle of road that a vehicle covers. `heading` has a length of 1.
pub data Body { center: Vector, heading: Vector, half_length: F64, half_width: F64 }

pub fn Body.point(self, ahead: F64, right: F64) -> Vector {
  @center + @heading * ahead + @heading.right() * right
}

// How far a point is ahead of the center, and how far to its right.
pub fn Body.ahead(self, point: Vector) -> F64 { (point - @center).dot(@heading) }
pub fn Body.beside(self, point: Vector) -> F64 { (point - @center).dot(@heading.right()) }

// How much the rectangle would have to grow on every side to reach a point. It's negative inside.
pub fn Body.gap_to(self, point: Vector) -> F64 {
  max(@ahead(point).abs() - @half_length, @beside(point).abs() - @half_width)
}

pub fn Body.corners(self) -> [Vector; 4] {
  (long, wide) = (@half_length, @half_width)
  [@point(long, wide), @point(long, -wide), @point(-long, -wide), @point(-long, wide)]
}

// The furthest that any part of the vehicle goes in a move to `next`.
pub fn Body.stride_to(self, next: Body) -> F64 {
  claim every i in 0..4 {
    result.is_nan() or @corners()[i].distance_to(next.corners()[i]) <= result
  }

  (from, to) = (@corners(), next.corners())
  var longest = 0.0
  for i in 0..4 { longest = max(longest, from[i].distance_to(to[i])) }

  longest
}

// Where it's drawn between two ticks.
pub fn Body.blend(self, next: Body, share: F64) -> Body {
  heading = @heading.blend(next.heading, share).unit()
  Body { ..next, center: @center.blend(next.center, share), heading }
}

pub fn Body.grown_by(self, margin: F64) -> Body {
  Body { ..self, half_length: @half_length + margin, half_width: @half_width + margin }
}

pub fn Body.overlaps(self, other: Body) -> Bool {
  not @has_side_that_parts(other) and not other.has_side_that_parts(self)
}

// Two rectangles are apart just if one of them lies wholly beyond a side of the other.
fn Body.has_side_that_parts(self, other: Body) -> Bool {
  (cos, sin) = (@heading.dot(other.heading).abs(), @heading.right().dot(other.heading).abs())
  @ahead(other.center).abs() >= @half_length + other.half_length * cos + other.half_width * sin
    or @beside(other.center).abs() >= @half_width + other.half_length * sin + other.half_width * cos
}
