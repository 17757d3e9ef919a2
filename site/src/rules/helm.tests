import ./helpers { add_band }
import ./plan
import ./roads { Arm, Route }
import ./vector { Vector }
import ./vehicle { Pose }

fn vehicle_at(kind: Kind, offset: F64) -> Vehicle {
  Vehicle(0, kind, Pose(kind, Route { arm: :west }, -480.0, offset))
}

fn car_at(offset: F64) -> Vehicle { vehicle_at(:car, offset) }

fn coned_at(offsets: [F64]) -> Street {
  var around = Street()
  for offset in offsets { around.put_cone(Vector(200.0, 360.0 + offset), none) }

  around
}

test "a driver makes for the nearest painted lane, and holds their course on bare road" {
  (painted, bare) = (plan.road_before_work([]), plan.road_before_work([Arm.west]))
  expect choose_course(car_at(40.0), 40.0, painted, Street()).steering.aim == 25.25
  expect choose_course(car_at(55.0), 55.0, painted, Street()).steering.aim == 71.0
  expect choose_course(car_at(55.0), 55.0, bare, Street())
    == Course { steering: Steering { aim: 55.0 } }
}

fn aim_of(kind: Kind, offset: F64, road: Pavement) -> F64 {
  choose_course(vehicle_at(kind, offset), offset, road, Street()).steering.aim
}

test "a lane draws every kind of driver from 29 pixels away, and not from 31" {
  (kind, middle) = each((Kind.bicycle, 20.0), (Kind.car, 43.0), (Kind.bus, 43.0))
  var road = Pavement()
  add_band(edit road, :green, 18, 22)
  expect aim_of(kind, middle + 29.0, road) == middle
  expect aim_of(kind, middle + 31.0, road) == middle + 31.0
}

test "a bus passes up a lane that only a car fits, by the middle of the road or by the curb" {
  (line, offset, middle) = each((38, 20.0, 15.0), (72, 90.0, 95.0))
  var road = Pavement()
  add_band(edit road, :white, line - 2, line + 2)
  expect aim_of(:car, offset, road) == middle and aim_of(:bus, offset, road) == offset
}

test "a cone in one lane sends a driver into the other" {
  own = vehicle_at(each(Kind.car, Kind.bus), 25.0)
  course = choose_course(own, 25.0, plan.road_before_work([]), coned_at([25.0]))
  expect course.steering == Steering { aim: 71.0 }
}

test "a cone that's clear of a lane doesn't keep anyone out of it" {
  (kind, middle) = each((Kind.bicycle, 20.0), (Kind.car, 43.0), (Kind.bus, 43.0))
  var road = Pavement()
  add_band(edit road, :green, 18, 22)
  around = coned_at([middle + kind.width / 2.0 + 14.0])
  course = choose_course(vehicle_at(kind, middle - 5.0), middle - 5.0, road, around)
  expect course.steering == Steering { aim: middle }
}

test "with no lanes, a driver only just goes round a cone" {
  aim = choose_course(car_at(25.0), 25.0, Pavement(), coned_at([25.0])).steering.aim
  expect 50.5 <= aim < 57.0
}

test "a driver who's walled in keeps to their lane" {
  around = coned_at([15.0, 50.0, 85.0])
  course = choose_course(car_at(25.0), 25.0, plan.road_before_work([]), around)
  expect course.steering.aim == 25.25
  expect lookout.cone_ahead(car_at(25.0), course.steering, around) is not none
}

test "cones on both of a lane's lines close it to cars and buses, but not to cyclists" {
  kind = each(Kind.all)
  cone = lookout.cone_ahead(vehicle_at(kind, 25.0), Steering { aim: 25.0 }, coned_at([2.0, 48.0]))
  expect (cone is none) == (kind == :bicycle)
}
