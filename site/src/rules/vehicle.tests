// The claims take `Pose.advanced` at its word, both for how far a vehicle goes and for its heading.
test "on any route, the front axle goes as far as it's driven, and the heading's length stays 1" (
  kind: Kind,
  route: Route,
  from: u8,
  to: u8,
  swerves_at: i8,
  is_sharp: Bool,
  slowness: u8,
) {
  speed = kind.top_speed * (1.0 - F64(slowness) / 300.0)
  var pose = Pose(kind, route, -200.0, F64(6 + from % 99))
  while pose.along < 200.0 {
    aim = if pose.along < F64(swerves_at) { pose.offset } else { F64(6 + to % 99) }
    next = pose.advanced(kind, Steering { aim, is_sharp }, speed)
    axle = kind.wheelbase / 2.0
    expect pose.body.point(axle, 0.0).distance_to(next.body.point(axle, 0.0)).is_near(speed, 0.1)
    expect next.body.heading.length().is_near(1.0, 1e-9)
    pose = next
  }
}

test "a vehicle backs through the places that it came by, and then in a straight line" (
  kind: Kind,
  turn: roads.Turn,
  aim: u8,
  moves: u8,
) {
  var trail = List<Pose>(), pose = Pose(kind, Route { arm: :north, turn }, -180.0, 50.0)
  for _ in 0..moves % 100 {
    trail.push(pose)
    pose = pose.advanced(kind, Steering { aim: F64(6 + aim % 99) }, 3.0)
  }

  for steps in 1..=trail.size {
    expect pose.backed(kind, trail, steps).body.stride_to(trail[trail.size - steps].body) < 1e-9
  }

  straight_back = Body { ..pose.body, center: pose.body.point(-12.0, 0.0) }
  expect pose.backed(kind, [], 10).body.stride_to(straight_back) < 1e-9
}

test "a car that backs up over its stop line hasn't chosen a turn" {
  pose = Pose(:car, Route { arm: :west, turn: :left }, -186.0, 25.0)
  expect pose.backed(:car, [], 1).route.turn == :left
  expect pose.backed(:car, [], 2).route.turn == :straight
}
