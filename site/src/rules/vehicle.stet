// What vehicles are like, and how they move.
import ./body { Body }
import ./pavement { pigment_count }
import ./roads { Route }
import ./tire { Tire, TireWidth }
import ./vector { Vector }

// Speeds are in pixels a tick.
pub table Kind | length: F64 | width: F64 | wheelbase: F64 | tire_width: TireWidth
    | top_speed: F64 {
  bicycle | 26.0  | 10.0 | 18.0 | 2 | 2.3
  car     | 50.0  | 26.0 | 32.0 | 4 | 4.0
  bus     | 104.0 | 32.0 | 68.0 | 6 | 3.2
}

const backing_speed = 1.2

// Where each wheel is, as how far it's ahead of the center and how far to the right.
fn Kind.wheels(self) -> List<(F64, F64)> {
  (axle, side) = (@wheelbase / 2.0, @width / 2.0 - 2.0)
  if self == :bicycle { return [(axle, 0.0), (-axle, 0.0)] }
  [(axle, -side), (axle, side), (-axle, -side), (-axle, side)]
}

pub fn Kind.wheel_spots(self, body: Body) -> List<Vector> {
  @wheels().map(((ahead, right)) => body.point(ahead, right))
}

// `aim` is the offset to make for. Sharp steering is for creeping out from behind something.
pub data Steering { aim: F64, is_sharp: Bool = false }

// How far the front wheels go sideways for each pixel that they go forward.
fn Steering.slope(self, offset: F64) -> F64 {
  miss = @aim - offset
  if @is_sharp { (miss / 6.0).clamp(-2.5, 2.5) } else { (miss / 24.0).clamp(-0.55, 0.55) }
}

// `along` and `offset` are those of the front axle.
pub data Pose { route: Route, along: F64, offset: F64, body: Body }

// The rectangle is the vehicle's full size, and has its front axle where the pose says.
pub spec fn Pose.has_body_of(self, kind: Kind) -> Bool {
  front = @route.point(@along, @offset)
  identical(@body.center, front - @body.heading * (kind.wheelbase / 2.0)) and kind.is_size_of(@body)
}

pub spec fn Kind.is_size_of(self, body: Body) -> Bool {
  identical((body.half_length, body.half_width), (@length / 2.0, @width / 2.0))
}

pub fn Pose.new(kind: Kind, route: Route, along: F64, offset: F64) -> Pose {
  claim result.has_body_of(kind)

  front = route.point(along, offset)
  Pose { route, along, offset, body: body_behind(front, route.arm.heading, kind) }
}

fn body_behind(front_axle: Vector, heading: Vector, kind: Kind) -> Body {
  center = front_axle - heading * (kind.wheelbase / 2.0)
  Body { center, heading, half_length: kind.length / 2.0, half_width: kind.width / 2.0 }
}

// The front axle follows the route and the rear one trails it, so rear tires cut each corner.
pub fn Pose.advanced(self, kind: Kind, steering: Steering, distance: F64) -> Pose {
  claim identical(result.route, @route) and result.has_body_of(kind)

  slope = steering.slope(@offset)
  forward = distance / (1.0 + slope * slope).sqrt()
  along = @route.onward(@along, @offset, forward)
  offset = @offset + forward * slope
  front = @route.point(along, offset)
  heading = (front - @body.point(-kind.wheelbase / 2.0, 0.0)).unit()
  Pose { route: @route, along, offset, body: body_behind(front, heading, kind) }
}

// Where backing up by this many moves takes it. `trail` has the places that it came by, oldest
// first, and beyond those it goes in a straight line.
pub fn Pose.backed(self, kind: Kind, trail: [Pose], steps: Size) -> Pose {
  claim result.has_body_of(kind)

  earlier = trail.get(max(trail.size - steps, 0)) else self
  beyond = backing_speed * F64(max(steps - trail.size, 0))
  (along, offset) = @route.locate(earlier.body.point(kind.wheelbase / 2.0 - beyond, 0.0))

  // Short of the signal, a turn has to be chosen afresh.
  route = if along < roads.signal_line { Route { arm: @route.arm } } else { @route }
  body = body_behind(route.point(along, offset), earlier.body.heading, kind)
  Pose { route, along, offset, body }
}

// `last_body` is where it was a tick ago.
pub data Vehicle { id: Int, kind: Kind, pose: Pose, last_body: Body, tires: List<Tire> }

pub fn Vehicle.new(id: Int, kind: Kind, pose: Pose) -> Vehicle {
  claim every pigment in 0..pigment_count { tire.paint_on(result.tires, pigment) == 0 }

  tires = kind.wheel_spots(pose.body).map(spot => Tire(kind.tire_width, spot))
  Vehicle { id, kind, pose, last_body: pose.body, tires }
}

pub fn Vehicle.is_backing(self) -> Bool { @last_body.ahead(@pose.body.center) < 0.0 }

// A move never takes the front axle away from its aim or past it, apart from rounding. From a pixel
// off or more, at least a hundredth of the move is toward the aim.
pub proof fn steering_closes_on_its_aim(from: Pose, kind: Kind, steering: Steering, speed: F64) {
  require from.offset.abs() <= 1000.0, steering.aim.abs() <= 1000.0, 0.0 <= speed <= kind.top_speed

  spec miss = steering.aim - from.offset
  spec step = from.advanced(kind, steering, speed).offset - from.offset
  claim if miss >= 0.0 { -1e-9 <= step <= miss + 1e-9 } else { miss - 1e-9 <= step <= 1e-9 }
  claim if miss.abs() >= 1.0 { step.abs() >= speed / 100.0 - 1e-9 }

  slope = steering.slope(from.offset)
  forward = speed / (1.0 + slope * slope).sqrt()
  slope_is_toward_the_aim(steering, from.offset)
  forward_share(slope, speed)
  sideways_share(from.offset, miss, slope, forward, speed)
}

// The rest of this file follows the rounding in that proof, a part of the formula at a time.
spec fn is_slope_for(slope: F64, miss: F64) -> Bool {
  slope.abs() <= 2.5
    and (if miss >= 0.0 {
      0.0 <= slope <= miss / 5.0 + 1e-12
    } else {
      miss / 5.0 - 1e-12 <= slope <= 0.0
    })
    and (miss.abs() < 1.0 or slope.abs() >= 0.04)
}

proof fn slope_is_toward_the_aim(steering: Steering, offset: F64) {
  require offset.abs() <= 1000.0, steering.aim.abs() <= 1000.0
  claim is_slope_for(steering.slope(offset), steering.aim - offset)
}

proof fn forward_share(slope: F64, speed: F64) {
  require slope.abs() <= 2.5, 0.0 <= speed <= 4.0
  claim speed / 3.0 - 1e-12 <= speed / (1.0 + slope * slope).sqrt() <= 4.5
}

proof fn sideways_share(offset: F64, miss: F64, slope: F64, forward: F64, speed: F64) {
  require offset.abs() <= 1000.0, miss.abs() <= 3000.0, is_slope_for(slope, miss)
  require 0.0 <= speed <= 4.0, speed / 3.0 - 1e-12 <= forward <= 4.5

  spec step = offset + forward * slope - offset
  claim if miss >= 0.0 { -1e-9 <= step <= miss + 1e-9 } else { miss - 1e-9 <= step <= 1e-9 }
  claim if miss.abs() >= 1.0 { step.abs() >= speed / 100.0 - 1e-9 }
}
