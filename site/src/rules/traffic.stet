// All the drivers together: who arrives, who gives way, and who loses patience.
import random { Rng }
import ./driver { Driver }
import ./grid
import ./helm { Course }
import ./lookout { Obstacle }
import ./pavement { Layer, Pavement, pigment_count }
import ./roads { Arm, Route }
import ./signals { Light }
import ./standoff
import ./street { Street }
import ./ticks
import ./tire
import ./vector { Vector }
import ./vehicle { Kind, Pose, Steering, Vehicle }

// A driver who can't get round a cone honks, and then throws it back on the truck. That's why the
// road can't be closed.
const honks_after = ticks.per_second
const throws_after = 3 * ticks.per_second

// Drivers take turns to look at the markings, since that's most of a tick's work.
const ticks_between_looks = 6

// Vehicles come and go this far off the map, which gives them room to steer for what's at its edge.
const run_up = 150.0

pub type Incident = honked(Kind) | threw_cone(from: Vector)

pub type Traffic {
  pub readonly street: Street = Street(),
  pub readonly drivers: List<Driver> = [],
  arrivals: Int = 0,
  per_minute: Int,
  rng: Rng,
}
  // Each vehicle has its own driver, at the same index.
  claim @drivers.size == @street.vehicles.size
  claim every index, mind in @drivers { mind.vehicle_id == @street.vehicles[index].id }

  // Ids are given out in order of arrival, so no two vehicles share one.
  claim every later, own in @street.vehicles {
    own.id < @arrivals and every earlier in 0..later { @street.vehicles[earlier].id < own.id }
  }

  // The rectangle that's kept off the cones is the whole vehicle.
  claim every own in @street.vehicles { own.kind.is_size_of(own.pose.body) }

pub fn Traffic.new(per_minute: Int, seed: Int) -> Traffic {
  Traffic { per_minute, rng: random.new(seed) }
}

pub fn Traffic.put_cone(edit self, spot: Vector, from: Vector?) { @street.put_cone(spot, from) }
pub fn Traffic.put_back_cone(edit self, cone: Vector) -> Bool { @street.put_back_cone(cone) }

pub spec fn Traffic.differs_only_in_cones(self, other: Traffic) -> Bool {
  identical(@street.vehicles, other.street.vehicles)
    and identical(@drivers, other.drivers)
    and identical((@arrivals, @per_minute, @rng), (other.arrivals, other.per_minute, other.rng))
}

pub fn Traffic.advance(edit self, edit road: Pavement, now: u32) -> List<Incident> {
  // A tick of traffic makes no paint. There's less only if a vehicle has left with some.
  claim every pigment in 0..pigment_count {
    (was, left) = ((old self).paint_with(old road, pigment), @paint_with(road, pigment))
    if @departures() == old @departures() { left == was } else { left <= was }
  }

  // Only tires move paint, and they never lift any that's dry.
  claim never uses Layer.set_depth except [tire.Film.press]
  claim before Layer.set_depth(layer, cell, depth) {
    depth >= layer.depth(cell) or layer.is_wet(cell, now)
  }

  // Each vehicle that's still here has been moved by its own driver, and in no other way.
  claim never uses Street.drive except [Traffic.drive]
  claim before Traffic.drive(_, _, _, tick) { tick == now }
  claim every at, own in @street.vehicles {
    own.id >= old @arrivals or any from, was in old @street.vehicles {
      is_a_tick_on(was, (old @drivers)[from], own, @drivers[at], now)
    }
  }

  // No cone leaves the road unless a driver is seen to throw it.
  claim @street.cones.on_truck == old @street.cones.on_truck + throws_in(result)

  // Only a driver who loses patience throws one, and they go by this tick's signals.
  claim never uses Street.put_back_cone except [Traffic.lose_patience]
  claim before Traffic.lose_patience(_, _, tick) { tick == now }

  if @rng.below(60 * ticks.per_second) < @per_minute { @add_at_random() }
  incidents = @drive_all(edit road, now)
  standoff.settle_all(edit @drivers, @street.vehicles)
  @see_off()
  incidents
}

// The driver's course has only changed if it was their turn to look. The vehicle has followed it,
// or backed up if they were giving way, or else made an emergency stop.
spec fn is_a_tick_on(was: Vehicle, old_mind: Driver, own: Vehicle, mind: Driver, now: u32) -> Bool {
  (own.id, own.kind) == (was.id, was.kind)
    and (is_turn_to_look(was, now) or identical(mind.course, old_mind.course))
    and (is_drivers_move(was, old_mind, own.pose, mind)
      or (identical(own.pose, was.pose) and mind.speed == 0.0))
}

spec fn is_drivers_move(was: Vehicle, old_mind: Driver, to: Pose, mind: Driver) -> Bool {
  if old_mind.is_backing() { old_mind.would_back(was, to) } else { mind.would_take(was, to) }
}

spec fn is_free_to_go(own: Vehicle, now: u32) -> Bool {
  driver.has_passed_signal(own)
    or signals.light(own.pose.route.arm, now) is :green | :green_with_left_turn
}

spec fn is_turn_to_look(own: Vehicle, now: u32) -> Bool {
  (now + own.id) % ticks_between_looks == 0
}

spec fn Traffic.paint_on_tires(self, pigment: Int) -> Int {
  @street.vehicles.sum(own => tire.paint_on(own.tires, pigment))
}

// All the paint of one color that's on the road or on any tire.
pub spec fn Traffic.paint_with(self, road: Pavement, pigment: Int) -> Int {
  road.layers[pigment].total() + @paint_on_tires(pigment)
}

spec fn throws_in(incidents: [Incident]) -> Int {
  incidents.count(incident => incident is :threw_cone(_))
}

spec fn Traffic.departures(self) -> Int { @arrivals - @drivers.size }

fn Traffic.drive_all(edit self, edit road: Pavement, now: u32) -> List<Incident> {
  claim @departures() == old @departures()
  claim every pigment in 0..pigment_count {
    @paint_with(road, pigment) == (old self).paint_with(old road, pigment)
  }

  claim @street.cones.on_truck == old @street.cones.on_truck + throws_in(result)
  claim @drivers.size == old @drivers.size and Traffic.drive.calls.size == @drivers.size
  claim every i, was in old @street.vehicles {
    is_a_tick_on(was, (old @drivers)[i], @street.vehicles[i], @drivers[i], now)
  }

  var incidents = List<Incident>()
  for index in 0..@drivers.size {
    invariant @street.cones.on_truck == old @street.cones.on_truck + throws_in(incidents)
    invariant every i, was in old @street.vehicles {
      if i < index {
        is_a_tick_on(was, (old @drivers)[i], @street.vehicles[i], @drivers[i], now)
      } else {
        identical(@street.vehicles[i], was) and identical(@drivers[i], (old @drivers)[i])
      }
    }

    @drive(index, edit road, now)
    if @lose_patience(index, now) is some(incident) { incidents.push(incident) }
  }

  incidents
}

fn Traffic.see_off(edit self) {
  claim every pigment in 0..pigment_count {
    (was, left) = ((old self).paint_on_tires(pigment), @paint_on_tires(pigment))
    if @departures() == old @departures() { left == was } else { left <= was }
  }

  claim every at, own in @street.vehicles {
    any from, was in old @street.vehicles {
      identical(own, was) and identical(@drivers[at], (old @drivers)[from])
    }
  }

  for index in reverse 0..@drivers.size {
    if has_left(@street.vehicles[index]) {
      @street.dismiss(index)
      _ = @drivers.remove(index)
    }
  }
}

fn has_left(own: Vehicle) -> Bool {
  own.pose.along > 0.0 and not grid.is_on_map(own.pose.body.point(-own.kind.length, 0.0))
}

fn Traffic.drive(edit self, index: Int, edit road: Pavement, now: u32) {
  require 0 <= index < @drivers.size
  spec was = old @street.vehicles[index]
  spec old_mind = old @drivers[index]
  claim is_a_tick_on(was, old_mind, @street.vehicles[index], @drivers[index], now)
  claim if is_turn_to_look(was, now) {
    @drivers[index].course.follows_paint_on(
      old road,
      was,
      old_mind.wish(was, old @street),
      old @street,
    )
  }

  // Each tick that's spent at a cone counts toward throwing one, except that red and amber hold the
  // count of a driver who's short of their stop line.
  claim if @drivers[index].held_by is some(:cone(_))
      and is_free_to_go(@street.vehicles[index], now) {
    @drivers[index].lost_to_cones == old_mind.lost_to_cones + 1
  } else {
    @drivers[index].lost_to_cones == old_mind.lost_to_cones
  }

  // There's only an emergency stop if the street refused the move.
  claim is_drivers_move(was, old_mind, @street.vehicles[index].pose, @drivers[index])
    or Street.drive returned false
  claim driver.turns_by_arrow(was.pose, @street.vehicles[index].pose, old road)
  claim identical(@drivers, (old @drivers).with_item_at(index, @drivers[index]))
  claim identical(
    @street.vehicles,
    (old @street.vehicles).with_item_at(index, @street.vehicles[index]),
  )
  claim every pigment in 0..pigment_count {
    @paint_with(road, pigment) == (old self).paint_with(old road, pigment)
  }

  own = @street.vehicles[index]
  light = @light_for(own.pose.route.arm, now)
  kept_clear = standoff.road_left_to_others(index, @drivers, @street.vehicles)
  edit mind = @drivers[index]
  if (Int(now) + own.id) % ticks_between_looks == 0 { mind.steer(own, road, @street) }
  var held_by = mind.set_speed(own, @street, light, kept_clear)
  next = mind.next_pose(own, road, @street, light)
  from = own.pose
  if @street.drive(index, next, edit road, now) {
    mind.leave(from)
  } else {
    // This is an emergency stop, for something that the driver misjudged or is backing toward.
    mind.speed = 0.0
    held_by = lookout.obstacle_at(next.body, index, @street)
  }

  mind.wait_for(held_by, @street.vehicles[index], now)
}

// Drivers treat a green light as red until the cross traffic has cleared the intersection.
fn Traffic.light_for(self, arm: Arm, now: u32) -> Light {
  is_blocked = @street.vehicles.any(other => {
    is_inside = driver.has_passed_signal(other) and other.pose.along < 60.0 + other.kind.length
    is_inside and other.pose.route.arm.is_avenue() != arm.is_avenue()
  })

  if is_blocked { :red } else { signals.light(arm, now) }
}

pub fn Traffic.is_honking(self, index: Int, now: u32) -> Bool {
  mind = @drivers[index]
  mind.minds_a_cone(@street.vehicles[index], now) and mind.lost_to_cones >= honks_after
}

fn Traffic.lose_patience(edit self, index: Int, now: u32) -> Incident? {
  require 0 <= index < @drivers.size
  claim identical(@drivers[index].course, old @drivers[index].course)
  claim identical(@drivers[index].speed, old @drivers[index].speed)
  claim identical(@drivers, (old @drivers).with_item_at(index, @drivers[index]))
  claim identical(@street.vehicles, old @street.vehicles)

  // Nobody who's short of their stop line honks or throws a cone, unless their signal is green.
  claim result is none or is_free_to_go(@street.vehicles[index], now)

  // A driver throws the cone that's holding them up, as soon as they've lost three seconds.
  spec mind = old @drivers[index]
  spec has_had_enough = mind.held_by is some(:cone(_))
    and is_free_to_go(old @street.vehicles[index], now)
    and mind.lost_to_cones >= 3 * ticks.per_second
  claim (result is some(:threw_cone(_))) == has_had_enough
  claim @drivers[index].lost_to_cones == if has_had_enough { 0 } else { mind.lost_to_cones }
  claim if result is some(:threw_cone(cone)) {
    mind.held_by == :cone(cone) and any at, spot in old @street.cones.on_road {
      spot == cone and identical(@street.cones.on_road, (old @street.cones.on_road).without(at))
    }
  } else {
    identical(@street.cones, old @street.cones)
  }

  if not @drivers[index].minds_a_cone(@street.vehicles[index], now) { return none }
  lost = @drivers[index].lost_to_cones
  match try @drivers[index].held_by {
    :cone(_) if lost == honks_after => :honked(@street.vehicles[index].kind)
    :cone(cone) if lost >= throws_after => {
      if not @street.put_back_cone(cone) { panic("it was there this tick") }
      @drivers[index].lost_to_cones = 0
      :threw_cone(cone)
    }
    else => none
  }
}

table kind_for(percentile: Int) -> Kind {
  0..=19  => :bicycle
  20..=29 => :bus
  else    => :car
}

fn Traffic.add_at_random(edit self) {
  claim @departures() == old @departures()
  claim every pigment in 0..pigment_count {
    @paint_on_tires(pigment) == (old self).paint_on_tires(pigment)
  }

  claim @drivers.size >= old @drivers.size
  claim every i, own in @street.vehicles {
    if i < old @drivers.size {
      identical(own, (old @street.vehicles)[i]) and identical(@drivers[i], (old @drivers)[i])
    } else {
      own.id >= old @arrivals
    }
  }

  kind = kind_for(@rng.below(100))
  arm = Arm.all[@rng.below(4)]
  offset = if kind == :bicycle { 102.0 } else { F64(@rng.between(18, 80)) }
  course = Course { steering: Steering { aim: offset } }
  var mind = Driver { vehicle_id: @arrivals, course, speed: kind.top_speed }
  if kind == :car {
    mind.wants_to_turn = @rng.chance(0.6)
    if @rng.chance(0.3) { mind.restless_at = F64(@rng.between(160, 400)) }
  }

  @add(kind, Pose(kind, Route { arm }, -arm.length() - run_up, offset), mind)
}

// Nobody arrives where the queue already reaches.
fn Traffic.add(edit self, kind: Kind, pose: Pose, take mind: Driver) {
  proved require mind.vehicle_id == @arrivals and kind.is_size_of(pose.body)

  is_crowded = @street.vehicles.any(other => {
    other.pose.route.arm == pose.route.arm
      and other.pose.body.gap_to(pose.body.center) < kind.length / 2.0 + 30.0
  })

  if is_crowded or not @street.admit(Vehicle(@arrivals, kind, pose)) { return }
  @drivers.push(mind)
  @arrivals += 1
}
