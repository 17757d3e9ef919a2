// The claims take `Pose.advanced` at its word, both for how far a vehicle goes and for its heading.
test "on any route, the front axle goes as far as it's driven, and the heading's length stays 1" (
  kind: Kind,
  route: Route,
  from: u8,
  to: u8,
  swerves_at: i8,
  is_sharp: Bool,
  slowness: u8,
) {
  speed = kind.top_speed * (1.0 - F64(slowness) / 300.0)
  var pose = Pose(kind, route, -200.0, F64(6 + from % 99))
  while pose.along < 200.0 {
    aim = if pose.along < F64(swerves_at) { pose.offset } else { F64(6 + to % 99) }
    next = pose.advanced(kind, Steering { aim, is_sharp }, speed)
    axle = kind.wheelbase / 2.0
    expect pose.body.point(axle, 0.0).distance_to(next.body.point(axle, 0.0)).is_near(speed, 0.1)
    expect next.body.heading.length().is_near(1.0, 1e-9)
    pose = next
  }
}
