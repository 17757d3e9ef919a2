// The cones and the vehicles, which are all kept apart. Drivers and the player only propose moves,
// and this file decides whether they happen.
import ./body { Body }
import ./cones { Cones }
import ./pavement { Pavement, pigment_count }
import ./roads
import ./tire { Tire, paint_on }
import ./vector { Vector }
import ./vehicle { Pose, Vehicle }

// No part of a vehicle goes further than this in one move.
const longest_stride = 8.0

// The extra half stride keeps a vehicle off a cone partway through a move too.
pub const clearance = cones.radius + longest_stride / 2.0

pub type Refusal = truck_is_empty | off_the_road | under_a_vehicle | on_a_cone

pub fn is_clear(body: Body, cone: Vector) -> Bool { body.gap_to(cone) >= clearance }

pub type Street { pub readonly cones: Cones, pub readonly vehicles: List<Vehicle> }
  claim every vehicle in @vehicles {
    every cone in @cones.on_road { is_clear(vehicle.pose.body, cone) }
  }

  // No vehicle overlaps another.
  claim every later, own in @vehicles {
    every earlier in 0..later { not own.pose.body.overlaps(@vehicles[earlier].pose.body) }
  }

// However `is_clear` measures its gap, no cone is ever under a vehicle.
pub proof fn no_cone_is_run_over(street: Street) {
  claim every own in street.vehicles {
    every cone in street.cones.on_road { not is_under(own.pose.body, cone) }
  }

  // It's at least 11 pixels beyond one of the vehicle's ends or sides.
  claim every own in street.vehicles {
    outline = own.pose.body
    every cone in street.cones.on_road {
      outline.ahead(cone).abs() - outline.half_length >= 11.0
        or outline.beside(cone).abs() - outline.half_width >= 11.0
    }
  }
}

spec fn is_under(body: Body, cone: Vector) -> Bool {
  body.ahead(cone).abs() <= body.half_length and body.beside(cone).abs() <= body.half_width
}

pub fn Street.new() -> Street { Street { cones: Cones(), vehicles: [] } }

// Why `put_cone` would refuse this, if it would.
pub fn Street.refusal(self, spot: Vector, from: Vector?) -> Refusal? {
  if not roads.is_on_road(spot) { return :off_the_road }
  if not @cones.has(from) and @cones.on_truck == 0 { return :truck_is_empty }
  if @vehicles.any(vehicle => not is_clear(vehicle.pose.body, spot)) { return :under_a_vehicle }
  for cone in @cones.on_road {
    if from != cone and cone.distance_to(spot) < 2.0 * cones.radius { return :on_a_cone }
  }

  none
}

// Moves the cone that stands at `from`. If none does, it takes one off the truck.
pub fn Street.put_cone(edit self, spot: Vector, from: Vector?) {
  claim fails == (old @refusal(spot, from) is not none)
  claim if fails {
    identical(self, old self)
  } else {
    any cone in @cones.on_road { identical(cone, spot) }
  }

  if @refusal(spot, from) is some(refusal) { fail refusal }
  if from is some(cone) and @cones.has(cone) {
    @cones.move(cone, spot)
  } else {
    _ = @cones.set_out(spot)
  }
}

pub fn Street.put_back_cone(edit self, cone: Vector) -> Bool { @cones.put_back(cone) }

// The index of a vehicle that this body overlaps. `own_index` is that of the vehicle whose body it
// would be, if that's on the street already.
pub fn Street.vehicle_under(self, body: Body, own_index: Int?) -> Int? {
  claim (result is none)
    == every index, other in @vehicles { own_index == index or not body.overlaps(other.pose.body) }

  for index, other in @vehicles {
    if own_index != index and body.overlaps(other.pose.body) { return index }
  }

  none
}

fn Street.has_room_for(self, body: Body, own_index: Int?) -> Bool {
  @cones.on_road.all(cone => is_clear(body, cone)) and @vehicle_under(body, own_index) is none
}

// A vehicle that would appear on a cone or another vehicle stays away.
pub fn Street.admit(edit self, take arrival: Vehicle) -> Bool {
  if not @has_room_for(arrival.pose.body, none) { return false }
  @vehicles.push(arrival)
  true
}

pub fn Street.dismiss(edit self, index: Int) { _ = @vehicles.remove(index) }

// Moves a vehicle and rolls its tires. It stays put if it would overlap another or come too near a
// cone, or if the move is so long that it could hop over one.
pub fn Street.drive(edit self, index: Int, next: Pose, edit road: Pavement, now: u32) -> Bool {
  require 0 <= index < @vehicles.size
  spec start = old @vehicles[index].pose
  claim result
    == (start.body.stride_to(next.body) <= longest_stride and old @has_room_for(next.body, index))
  claim identical(@vehicles[index].pose, if result { next } else { start })
  claim if result {
    every i in 0..4 {
      start.body.corners()[i].distance_to(next.body.corners()[i]) <= 8.0
    }
  }

  claim identical(@cones, old @cones)
  claim identical(@vehicles, (old @vehicles).with_item_at(index, @vehicles[index]))

  // Driving makes no paint. Whatever the road gains, this vehicle's tires had picked up.
  claim every pigment in 0..pigment_count {
    road.layers[pigment].total() + paint_on(@vehicles[index].tires, pigment)
      == (old road).layers[pigment].total() + paint_on(old @vehicles[index].tires, pigment)
  }

  here = @vehicles[index].pose.body
  is_allowed = here.stride_to(next.body) <= longest_stride and @has_room_for(next.body, index)
  edit moving = @vehicles[index]
  moving.last_body = here
  if is_allowed {
    moving.pose = next
    roll_all(edit moving.tires, moving.kind.wheel_spots(next.body), edit road, now)
  }

  is_allowed
}

fn roll_all(edit tires: List<Tire>, goals: [Vector], edit road: Pavement, now: u32) {
  claim every pigment in 0..pigment_count {
    road.layers[pigment].total() + paint_on(tires, pigment)
      == (old road).layers[pigment].total() + paint_on(old tires, pigment)
  }

  for i in 0..tires.size { tires[i].roll(goals[i], edit road, now) }
}
