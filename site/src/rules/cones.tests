test "the truck gives out ten cones, and another once one comes back" {
  var cones = Cones()
  for i in 0..10 { expect cones.set_out(Vector(F64(i), 0.0)) }
  expect not cones.set_out(Vector(50.0, 0.0))
  expect cones.put_back(Vector(3.0, 0.0)) and not cones.put_back(Vector(3.0, 0.0))
  expect cones.on_truck == 1 and not cones.on_road.has(Vector(3.0, 0.0))
  expect cones.set_out(Vector(50.0, 0.0))
}

test "the nearest cone within reach is the one that's found" {
  var cones = Cones()
  for x in [0.0, 20.0, 40.0] { _ = cones.set_out(Vector(x, 0.0)) }
  expect cones.nearest(Vector(22.0, 0.0), 30.0) == Vector(20.0, 0.0)
  expect cones.nearest(Vector(20.0, 31.0), 30.0) is none
}
