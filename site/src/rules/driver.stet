// One driver's decisions: where to steer, when to turn and how fast to go.
import ./body { Body }
import ./helm { Course }
import ./lookout { Obstacle }
import ./pavement { Pavement }
import ./roads { Route, Turn }
import ./sight
import ./signals { Light }
import ./street { Street }
import ./vehicle { Pose, Steering, Vehicle }

// These are in pixels and ticks.
const acceleration = 0.12
const braking = 0.22
const creeping_speed = 1.2
const swerving_speed = 2.8

// A move that's any shorter than this may be lost in rounding.
const standstill = 0.001

// A driver's way is this much wider all round than their vehicle, which covers its corners' sweep
// from one place to the next.
const leeway = 3.0

pub data Driver {
  vehicle_id: Int,
  course: Course,
  speed: F64,
  wants_to_turn: Bool = false,
  // Some drivers change lanes for no good reason, when they've come this far along.
  restless_at: F64? = none,
  // What has brought the driver to a stop, and for how many ticks.
  held_by: Obstacle? = none,
  waited: Int = 0,
  // How long they've minded any cones since they last threw one. Moving a cone doesn't reset it.
  lost_to_cones: Int = 0,
  // Each place that the vehicle has moved on from, and how many moves it still has to back up by.
  trail: List<Pose> = [],
  steps_back: Int = 0,
  // How often the driver has given way, and the ids of those whom they won't cut off again.
  retreats: Int = 0,
  gives_way_to: List<Int> = [],
}

pub fn Driver.steer(edit self, own: Vehicle, road: Pavement, around: Street) {
  claim @course.follows_paint_on(road, own, old @wish(own, around), around)

  wish = @wish(own, around)
  if @lane_change(own, around) is not none { @restless_at = none }
  @course = helm.choose_course(own, wish, road, around)
}

// The offset that the driver would make for if there were nothing to go by.
pub fn Driver.wish(self, own: Vehicle, around: Street) -> F64 {
  var wish = @course.steering.aim
  if own.kind == :bicycle and @course.lane is none { wish = helm.rightmost(:bicycle) - 2.0 }
  wish + (@lane_change(own, around) else 0.0)
}

// How far to the right a restless driver moves over, once there's nobody on that side.
fn Driver.lane_change(self, own: Vehicle, around: Street) -> F64? {
  if own.pose.along < try @restless_at { return none }
  (side, distance) = if @course.steering.aim < 48.0 { (1.0, 44.0) } else { (-1.0, 34.0) }
  if lookout.is_flanked(own, side, around) { none } else { side * distance }
}

fn distance_to_signal(own: Vehicle) -> F64 {
  roads.signal_line - own.pose.along - (own.kind.length - own.kind.wheelbase) / 2.0
}

pub fn has_passed_signal(own: Vehicle) -> Bool { distance_to_signal(own) < -1.0 }

// Each thing to stop for, with how far the driver can go and still leave it some room.
fn Driver.stops(
  self,
  own: Vehicle,
  around: Street,
  light: Light,
  kept_clear: [(Int, Body)],
) -> List<(Obstacle, F64)> {
  var stops = List<(Obstacle, F64)>()
  to_signal = distance_to_signal(own)
  can_stop = to_signal >= @speed * @speed / (2.0 * braking) - 12.0
  if light is :red | :amber and can_stop and not has_passed_signal(own) {
    stops.push((:signal, to_signal))
  }

  if lookout.cone_ahead(own, @course.steering, around) is some(cone) {
    stops.push((cone.obstacle, cone.distance - 12.0))
  }

  if lookout.vehicle_ahead(own, @course.steering, around, kept_clear) is some(other) {
    stops.push((other.obstacle, other.distance - 16.0))
  }

  stops
}

fn speed_limit(own: Vehicle, steering: Steering) -> F64 {
  is_swerving = (steering.aim - own.pose.offset).abs() > 10.0
  is_cornering = own.pose.route.is_tight_at(own.pose.along)
  if is_swerving and steering.is_sharp { return creeping_speed }
  if is_swerving or is_cornering {
    min(swerving_speed, own.kind.top_speed)
  } else {
    own.kind.top_speed
  }
}

// Returns what the driver has had to stop for, if anything.
pub fn Driver.set_speed(
  edit self,
  own: Vehicle,
  around: Street,
  light: Light,
  kept_clear: [(Int, Body)],
) -> Obstacle? {
  if @is_backing() {
    @speed = 0.0
    return none
  }

  @speed = speed_limit(own, @course.steering).clamp(@speed - 2.0 * braking, @speed + acceleration)
  (obstacle, room) = try @stops(own, around, light, kept_clear).min_by(stop => stop.1)
  @speed = min(@speed, stopping_speed(max(room, 0.0)))
  if room < standstill { obstacle } else { none }
}

fn stopping_speed(room: F64) -> F64 { min(room, (2.0 * braking * room).sqrt()) }

pub fn Driver.wait_for(edit self, obstacle: Obstacle?, own: Vehicle, now: u32) {
  @waited = if obstacle is not none and obstacle == @held_by { @waited + 1 } else { 0 }
  @held_by = obstacle
  if @minds_a_cone(own, now) { @lost_to_cones += 1 }
}

// A driver doesn't mind waiting at a cone while their signal would have stopped them anyway.
pub fn Driver.minds_a_cone(self, own: Vehicle, now: u32) -> Bool {
  @held_by is some(:cone(_))
    and (has_passed_signal(own) or signals.light(own.pose.route.arm, now) is not (:red | :amber))
}

pub fn Driver.give_way_to(edit self, id: Int, take trail: List<Pose>, steps: Int) {
  (@trail, @steps_back, @held_by) = (trail, steps, none)
  @retreats += 1
  if not @gives_way_to.has(id) { @gives_way_to.push(id) }
}

pub fn Driver.go_before(edit self, id: Int) {
  @gives_way_to.retain(other => other != id)
  @held_by = none
}

pub fn Driver.is_backing(self) -> Bool { @steps_back > 0 }

// The road that the driver needs next, whether that's ahead or behind.
pub fn Driver.way(self, own: Vehicle) -> List<Body> {
  places = if @is_backing() {
    List.filled_by(@steps_back + 1, steps => own.pose.backed(own.kind, @trail, steps).body)
  } else {
    lookout.way_ahead(own, @course.steering)
  }

  places.map(place => place.grown_by(leeway))
}

// Keeps the trail up to date, after a move from `from`.
pub fn Driver.leave(edit self, from: Pose) {
  if @is_backing() {
    _ = @trail.pop()
    @steps_back -= 1
  } else if @speed >= standstill {
    @trail.push(from)
  }
}

// Whether `to` is one tick on, by this driver's course and at their speed. Its turn may be new.
pub spec fn Driver.would_take(self, own: Vehicle, to: Pose) -> Bool {
  next = own.pose.advanced(own.kind, @course.steering, @speed)
  identical(to, Pose { ..next, route: Route { arm: next.route.arm, turn: to.route.turn } })
}

pub spec fn Driver.would_back(self, own: Vehicle, to: Pose) -> Bool {
  identical(to, own.pose.backed(own.kind, @trail, 1))
}

// A driver only decides to turn where an arrow on the road points that way.
pub spec fn turns_by_arrow(from: Pose, to: Pose, road: Pavement) -> Bool {
  turn = to.route.turn
  turn == from.route.turn
    or turn == :straight
    or turn == sight.arrow_at(road, from.route.arm, to.offset)
}

// Where the driver means to be in a tick. Whether to turn is settled on passing the signal.
pub fn Driver.next_pose(self, own: Vehicle, road: Pavement, around: Street, light: Light) -> Pose {
  claim if @is_backing() { @would_back(own, result) } else { @would_take(own, result) }
  claim turns_by_arrow(own.pose, result, road)

  if @is_backing() { return own.pose.backed(own.kind, @trail, 1) }
  var next = own.pose.advanced(own.kind, @course.steering, @speed)
  is_passing_signal = own.pose.along < roads.signal_line <= next.along
  if is_passing_signal and @wants_to_turn {
    turn = sight.arrow_at(road, next.route.arm, next.offset)
    if is_safe(turn, own, around, light) { next.route.turn = turn }
  }

  next
}

fn is_safe(turn: Turn, own: Vehicle, around: Street, light: Light) -> Bool {
  match turn {
    :straight => true
    :left => light == :green_with_left_turn
    :right => not lookout.is_flanked(own, 1.0, around)
  }
}
