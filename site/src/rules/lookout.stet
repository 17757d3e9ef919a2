// A driver tries a way of steering in their head, to find what they'd run into.
import ./body { Body }
import ./street { Street }
import ./vector { Vector }
import ./vehicle { Steering, Vehicle }

const stride = 4.0
const cone_range = 148.0
const vehicle_range = 60.0

// A vehicle is alongside another until there's this much road between them.
const flank_range = 30.0

// Drivers give a cone more room than they have to, so that they seldom need an emergency stop.
const cone_berth = street.clearance + 1.5

pub type Obstacle = cone(Vector) | vehicle(id: Int) | signal

// `distance` is how far the driver can go before reaching it, and `along` is where that gets them.
pub data Sighting { obstacle: Obstacle, distance: F64, along: F64 }

// The first thing that `find` reports as the vehicle goes on.
fn first_on_path(
  own: Vehicle,
  steering: Steering,
  range: F64,
  find: fn(Body) -> Obstacle?,
) -> Sighting? {
  claim if result is some(seen) {
    any there: Body {
      find(there) is some(found) and identical(found, seen.obstacle)
    }
  }

  var pose = own.pose, distance = 0.0

  // A sharp swerve uses up distance, and mustn't seem clear just because it stops short.
  while distance < range or pose.along < own.pose.along + range {
    pose = pose.advanced(own.kind, steering, stride)
    if find(pose.body) is some(obstacle) {
      return Sighting { obstacle, distance, along: pose.along }
    }

    distance += stride
  }

  none
}

pub fn cone_ahead(own: Vehicle, steering: Steering, around: Street) -> Sighting? {
  // A cone excuses a driver from keeping to a lane, so it has to be a real one, and near.
  claim if result is some(seen) {
    any cone in around.cones.on_road {
      identical(seen.obstacle, Obstacle.cone(cone))
        and own.pose.body.gap_to(cone) < cone_range + cone_berth
    }
  }

  here = own.pose.body
  near = around.cones.on_road.filter(cone => here.gap_to(cone) < cone_range + cone_berth)
  if near.is_empty() { return none }
  first_on_path(own, steering, cone_range, there => {
    // A cone that's already close only counts if the vehicle would get closer.
    hit = try near.first_where(
      cone => there.gap_to(cone) < min(cone_berth, here.gap_to(cone) - 0.01)
    )
    Obstacle.cone(hit)
  })
}

// Each place that the vehicle will be in, from here to as far ahead as its driver looks for others.
pub fn way_ahead(own: Vehicle, steering: Steering) -> List<Body> {
  var pose = own.pose, way: List<Body> = [own.pose.body]
  while pose.along < own.pose.along + vehicle_range {
    pose = pose.advanced(own.kind, steering, stride)
    way.push(pose.body)
  }

  way
}

// `kept_clear` is road that the driver leaves to others, each piece with that vehicle's id.
pub fn vehicle_ahead(
  own: Vehicle,
  steering: Steering,
  around: Street,
  kept_clear: [(Int, Body)],
) -> Sighting? {
  here = own.pose.body
  var near: List<(Int, Body)> = kept_clear
  for other in around.vehicles {
    theirs = other.pose.body
    is_near = here.gap_to(theirs.center) < vehicle_range + theirs.half_length
    is_behind = here.ahead(theirs.point(theirs.half_length, 0.0)) < -here.half_length / 2.0
    if other.id != own.id and is_near and not is_behind { near.push((other.id, theirs)) }
  }

  if near.is_empty() { return none }
  first_on_path(own, steering, vehicle_range, there => {
    (id, _) = try near.first_where(((_, theirs)) => there.overlaps(theirs))
    Obstacle.vehicle(id)
  })
}

// What the vehicle at this index would have run into, had it moved there.
pub fn obstacle_at(there: Body, index: Int, around: Street) -> Obstacle? {
  if around.vehicle_under(there, index) is some(other) {
    return :vehicle(around.vehicles[other].id)
  }

  Obstacle.cone(try around.cones.on_road.min_by(cone => there.gap_to(cone)))
}

// Whether someone is alongside and going the same way. `side` is 1 for right and -1 for left.
pub fn is_flanked(own: Vehicle, side: F64, around: Street) -> Bool {
  here = own.pose.body
  around.vehicles.any(other => {
    theirs = other.pose.body
    across = here.beside(theirs.center) * side - here.half_width
    ahead = here.ahead(theirs.center).abs() - here.half_length
    here.heading.dot(theirs.heading) > 0.0
      and 0.0 < across < theirs.half_width + flank_range
      and ahead < theirs.half_length + flank_range
  })
}
