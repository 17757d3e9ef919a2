// What vehicles are like, and how they move.
import ./body { Body }
import ./pavement { pigment_count }
import ./roads { Route }
import ./tire { Tire, TireWidth }
import ./vector { Vector }

// Speeds are in pixels a tick.
pub table Kind | length: F64 | width: F64 | wheelbase: F64 | tire_width: TireWidth
    | top_speed: F64 {
  bicycle | 26.0  | 10.0 | 18.0 | 2 | 2.3
  car     | 50.0  | 26.0 | 32.0 | 4 | 4.0
  bus     | 104.0 | 32.0 | 68.0 | 6 | 3.2
}

// Where each wheel is, as how far it's ahead of the center and how far to the right.
fn Kind.wheels(self) -> List<(F64, F64)> {
  (axle, side) = (@wheelbase / 2.0, @width / 2.0 - 2.0)
  if self == :bicycle { return [(axle, 0.0), (-axle, 0.0)] }
  [(axle, -side), (axle, side), (-axle, -side), (-axle, side)]
}

pub fn Kind.wheel_spots(self, body: Body) -> List<Vector> {
  @wheels().map(((ahead, right)) => body.point(ahead, right))
}

// `aim` is the offset to make for. Sharp steering is for creeping out from behind something.
pub data Steering { aim: F64, is_sharp: Bool = false }

// How far the front wheels go sideways for each pixel that they go forward.
fn Steering.slope(self, offset: F64) -> F64 {
  miss = @aim - offset
  if @is_sharp { (miss / 6.0).clamp(-2.5, 2.5) } else { (miss / 24.0).clamp(-0.55, 0.55) }
}

// `along` and `offset` are those of the front axle.
pub data Pose { route: Route, along: F64, offset: F64, body: Body }

pub fn Pose.new(kind: Kind, route: Route, along: F64, offset: F64) -> Pose {
  front = route.point(along, offset)
  Pose { route, along, offset, body: body_behind(front, route.arm.heading, kind) }
}

fn body_behind(front_axle: Vector, heading: Vector, kind: Kind) -> Body {
  center = front_axle - heading * (kind.wheelbase / 2.0)
  Body { center, heading, half_length: kind.length / 2.0, half_width: kind.width / 2.0 }
}

// The front axle follows the route and the rear one trails it, so rear tires cut each corner.
pub fn Pose.advanced(self, kind: Kind, steering: Steering, distance: F64) -> Pose {
  slope = steering.slope(@offset)
  forward = distance / (1.0 + slope * slope).sqrt()
  along = @along + forward * @route.pace(@along, @offset)
  offset = @offset + forward * slope
  front = @route.point(along, offset)
  heading = (front - @body.point(-kind.wheelbase / 2.0, 0.0)).unit()
  Pose { route: @route, along, offset, body: body_behind(front, heading, kind) }
}

// `last_body` is where it was a tick ago.
pub data Vehicle { id: Int, kind: Kind, pose: Pose, last_body: Body, tires: List<Tire> }

pub fn Vehicle.new(id: Int, kind: Kind, pose: Pose) -> Vehicle {
  claim every pigment in 0..pigment_count { tire.paint_on(result.tires, pigment) == 0 }

  tires = kind.wheel_spots(pose.body).map(spot => Tire(kind.tire_width, spot))
  Vehicle { id, kind, pose, last_body: pose.body, tires }
}
