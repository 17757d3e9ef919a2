// A painter walks to a marking and sprays it, or to a square and scrubs it. Traffic doesn't stop
// for painters, so they dodge it.
import ./body { Body }
import ./roads
import ./vector { Vector }
import ./vehicle { Vehicle }

// These are in pixels and ticks.
const walking_speed = 3.2
const dodging_speed = 4.5
const elbow_room = 6.0
const reach = 22.0

// A painter walks until the work is this near. That's short of their reach, so the work can move on
// a little while they follow it.
const working_distance = 16.0

// Each waits at their own distance from the curb, so that they don't stand on each other.
pub table Name | label: Str | from_curb: F64 {
  rosa         | "Rosa"     | 11.0
  otis         | "Otis"     | 27.0
}

pub type Activity = resting | walking | spraying | scrubbing | giving_way

pub data Painter {
  name: Name,
  position: Vector,
  facing: Vector = Vector(0.0, -1.0),
  activity: Activity = :resting,
}

// The vehicle, and the road that it's about to cover.
fn danger_zone(other: Vehicle) -> Body {
  here = other.pose.body
  lead = 4.0 * here.center.distance_to(other.last_body.center)
  center = here.point(if other.is_backing() { -lead } else { lead }, 0.0)
  Body { ..here, center, half_length: here.half_length + lead }
}

// Steps out of the way of a vehicle, and returns false if there was no need.
pub fn Painter.dodge(edit self, vehicles: [Vehicle]) -> Bool {
  spot = @position
  zone =
    vehicles.map(danger_zone).first_where(near => near.gap_to(spot) < elbow_room) else return false
  @position += zone.heading.right() * dodging_speed.copysign(zone.beside(spot))
  @activity = :giving_way
  true
}

// Takes a step toward the goal. Always bearing the same way is what gets a painter round a bus.
fn Painter.walk(edit self, goal: Vector, vehicles: [Vehicle]) {
  for bearing in [0.0, 0.5, 1.0, 1.6, 2.2] {
    direction = (goal - @position).unit().turned(bearing)
    next = @position + direction * walking_speed
    if vehicles.all(other => danger_zone(other).gap_to(next) >= elbow_room) {
      @face(direction)
      (@position, @activity) = (next, :walking)
      return
    }
  }

  @activity = :giving_way
}

// A painter who's already near enough counts as giving way, unless they then get some work done.
pub fn Painter.walk_up_to(edit self, work: Vector, vehicles: [Vehicle]) {
  @activity = :giving_way
  if @position.distance_to(work) > working_distance { @walk(work, vehicles) }
}

pub fn Painter.can_reach(self, spot: Vector) -> Bool { @position.distance_to(spot) <= reach }

// Nobody sprays or scrubs a spot while a vehicle is over it.
pub fn is_covered(spot: Vector, vehicles: [Vehicle]) -> Bool {
  vehicles.any(other => other.pose.body.gap_to(spot) < 0.0)
}

pub fn Painter.face(edit self, direction: Vector) {
  @facing = @facing.blend(direction.unit(), 0.4).unit()
}

// Heads for the nearest sidewalk, and waits there.
pub fn Painter.rest(edit self, vehicles: [Vehicle]) {
  from_center = @position - roads.center
  edge = roads.half_width + @name.from_curb
  x = max(from_center.x.abs(), edge).copysign(from_center.x)
  y = max(from_center.y.abs(), edge).copysign(from_center.y)
  goal = roads.center + Vector(x, y)
  if @position.distance_to(goal) > walking_speed {
    @walk(goal, vehicles)
  } else {
    @activity = :resting
  }
}
