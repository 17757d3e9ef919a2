import random
import ./helm { Course }
import ./pavement { Pavement }
import ./roads { Arm, Route, Turn }
import ./street { Street }
import ./traffic
import ./vehicle { Kind, Steering }

// Drivers who don't look wedge themselves together far more tightly, and more often, than real
// ones.
fn pile_up(seed: Int) -> (Street, List<Driver>) {
  var rng = random.new(seed), street = Street(), drivers = List<Driver>(), road = Pavement()
  arms = rng.sample(Arm.all, rng.between(1, 4))
  for _ in 0..rng.between(2, 12) {
    kind = Kind.all[rng.below(3)]
    turn = if kind == :car { Turn.all[rng.below(3)] } else { :straight }
    route = Route { arm: arms[rng.below(arms.size)], turn }
    pose = Pose(kind, route, -F64(rng.between(150, 300)), F64(rng.between(18, 92)))
    if street.admit(Vehicle(drivers.size, kind, pose)) {
      course = Course { steering: Steering { aim: pose.offset } }
      drivers.push(Driver { vehicle_id: drivers.size, course, speed: 2.0 })
    }
  }

  for _ in 0..rng.between(20, 150) {
    for index, edit mind in drivers {
      if rng.chance(0.05) {
        mind.course.steering = Steering { aim: F64(rng.between(18, 92)), is_sharp: rng.chance(0.3) }
      }

      (kind, from) = (street.vehicles[index].kind, street.vehicles[index].pose)
      next = from.advanced(kind, mind.course.steering, mind.speed)
      if street.drive(index, next, edit road, 0) { mind.leave(from) }
    }
  }

  (street, drivers)
}

test "every pile-up comes apart, whatever cones are left round it" (
  seed: u32,
  cones: List<(u8, i8, i8)>,
) {
  var (street, drivers) = pile_up(seed)
  for (which, ahead, right) in cones {
    body = street.vehicles[Int(which) % drivers.size].pose.body
    spot = body.point(F64(ahead) * 0.7, F64(right) * 0.4)
    if street.refusal(spot, none) is none { street.put_cone(spot, none) }
  }

  traffic.expect_to_empty(traffic.with_just(street, drivers), Pavement(), 0)
}

// In the first, two cars are wedged side by side in a bend. In the others, a third vehicle is on
// the trail of the one that has to give way.
test "a pile-up comes apart even if nobody can back along their trail" {
  (street, drivers) = pile_up(each(189, 259, 443, 4389))
  traffic.expect_to_empty(traffic.with_just(street, drivers), Pavement(), 0)
}
