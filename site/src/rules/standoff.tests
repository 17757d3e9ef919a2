import random
import ./helm { Course }
import ./pavement { Pavement }
import ./roads { Arm, Route, Turn }
import ./street { Street }
import ./traffic { Traffic, expect_to_empty, is_still, join, with_just }
import ./vehicle { Kind, Steering }

// Two cars are level and beyond the intersection, and each has turned toward the other's lane.
fn in_a_standoff() -> Traffic {
  var traffic = Traffic(0, 1), road = Pavement()
  for (offset, aim) in [(25.0, 71.0), (71.0, 25.0)] {
    join(edit traffic, :car, 200.0, offset, aim: aim)
  }

  for now in 0..30 {
    _ = traffic.advance(edit road, u32(now))
    if traffic.drivers.any(mind => mind.is_backing()) { return traffic }
  }

  panic("neither gave way")
}

test "of two drivers who block each other, one backs up a little and lets the other go first" {
  var traffic = in_a_standoff(), road = Pavement()
  expect traffic.drivers.count(mind => mind.is_backing()) == 1
  loser = traffic.drivers.find_where(mind => mind.is_backing()) else panic("one is")
  from = traffic.street.vehicles[loser].pose.along
  var least = from
  for now in 30..100 {
    _ = traffic.advance(edit road, u32(now))
    least = min(least, traffic.street.vehicles[loser].pose.along)
    expect not traffic.street.vehicles[1 - loser].is_backing()
  }

  (behind, ahead) = (traffic.street.vehicles[loser].pose, traffic.street.vehicles[1 - loser].pose)
  expect from - 50.0 < least < from and from < behind.along < ahead.along - 50.0
}

test "a driver who backs up to a cone stops, and throws it after three seconds" {
  var traffic = in_a_standoff(), road = Pavement(), stood_at = List<Body>()
  loser = traffic.drivers.find_where(mind => mind.is_backing()) else panic("one is")
  cone = traffic.street.vehicles[loser].pose.body.point(-25.0 - 11.5, 0.0)
  traffic.put_cone(cone, none)
  for now in 30..10 * 30 {
    incidents = traffic.advance(edit road, u32(now))
    own = traffic.street.vehicles[loser]
    expect own.pose.body.gap_to(cone) >= 11.0
    if is_still(own) { stood_at.push(own.pose.body) }
    if incidents.has(:threw_cone(cone)) { break }
  }

  expect stood_at.size == 3 * 30 and stood_at.all(body => body == stood_at[0])
  expect traffic.street.cones.on_truck == 10
  expect_to_empty(traffic, road, 10 * 30)
}

// Drivers who don't look wedge themselves together far more tightly, and more often, than real
// ones.
fn pile_up(seed: Int) -> (Street, List<Driver>) {
  var rng = random.new(seed), street = Street(), drivers = List<Driver>(), road = Pavement()
  arms = rng.sample(Arm.all, rng.between(1, 4))
  for _ in 0..rng.between(2, 12) {
    kind = Kind.all[rng.below(3)]
    turn = if kind == :car { Turn.all[rng.below(3)] } else { :straight }
    route = Route { arm: arms[rng.below(arms.size)], turn }
    pose = Pose(kind, route, -F64(rng.between(150, 300)), F64(rng.between(18, 92)))
    if street.admit(Vehicle(drivers.size, kind, pose)) {
      course = Course { steering: Steering { aim: pose.offset } }
      drivers.push(Driver { vehicle_id: drivers.size, course, speed: 2.0 })
    }
  }

  for _ in 0..rng.between(20, 150) {
    for index, edit mind in drivers {
      if rng.chance(0.05) {
        mind.course.steering = Steering { aim: F64(rng.between(18, 92)), is_sharp: rng.chance(0.3) }
      }

      (kind, from) = (street.vehicles[index].kind, street.vehicles[index].pose)
      next = from.advanced(kind, mind.course.steering, mind.speed)
      if street.drive(index, next, edit road, 0) { mind.leave(from) }
    }
  }

  (street, drivers)
}

test "every pile-up comes apart, whatever cones are left round it" (
  seed: u32,
  cones: List<(u8, i8, i8)>,
) {
  var (street, drivers) = pile_up(seed)
  for (which, ahead, right) in cones {
    body = street.vehicles[Int(which) % drivers.size].pose.body
    spot = body.point(F64(ahead) * 0.7, F64(right) * 0.4)
    if street.refusal(spot, none) is none { street.put_cone(spot, none) }
  }

  expect_to_empty(with_just(street, drivers), Pavement(), 0)
}

// In the first, two cars are wedged side by side in a bend. In the others, a third vehicle is on
// the trail of the one that has to give way.
test "a pile-up comes apart even if nobody can back along their trail" {
  (street, drivers) = pile_up(each(189, 259, 443, 4389))
  expect_to_empty(with_just(street, drivers), Pavement(), 0)
}
