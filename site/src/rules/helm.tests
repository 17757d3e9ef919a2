import ./plan
import ./roads { Arm, Route }
import ./vector { Vector }
import ./vehicle { Pose }

fn car_at(offset: F64) -> Vehicle {
  Vehicle(0, :car, Pose(:car, Route { arm: :west }, -480.0, offset))
}

fn coned_at(offsets: [F64]) -> Street {
  var around = Street()
  for offset in offsets { around.put_cone(Vector(200.0, 360.0 + offset), none) }

  around
}

test "a driver makes for the nearest painted lane, and holds their course on bare road" {
  (painted, bare) = (plan.road_before_work([]), plan.road_before_work([Arm.west]))
  expect choose_course(car_at(40.0), 40.0, painted, Street()).steering.aim == 25.25
  expect choose_course(car_at(55.0), 55.0, painted, Street()).steering.aim == 71.0
  expect choose_course(car_at(55.0), 55.0, bare, Street())
    == Course { steering: Steering { aim: 55.0 } }
}

test "a cone in one lane sends a driver into the other" {
  course = choose_course(car_at(25.0), 25.0, plan.road_before_work([]), coned_at([25.0]))
  expect course.steering == Steering { aim: 71.0 }
}

test "with no lanes, a driver only just goes round a cone" {
  aim = choose_course(car_at(25.0), 25.0, Pavement(), coned_at([25.0])).steering.aim
  expect 50.5 <= aim < 57.0
}

test "a driver who's walled in keeps to their lane" {
  around = coned_at([15.0, 50.0, 85.0])
  course = choose_course(car_at(25.0), 25.0, plan.road_before_work([]), around)
  expect course.steering.aim == 25.25
  expect lookout.cone_ahead(car_at(25.0), course.steering, around) is not none
}
