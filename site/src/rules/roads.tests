test "each route from the west leaves on the right-hand side of its arm" {
  expect Route { arm: :west }.point(300.0, 20.0) == Vector(840.0, 380.0)
  southward = Route { arm: :west, turn: :right }.point(300.0, 20.0)
  expect southward.x.is_near(520.0, 0.001) and southward.y > 600.0
  northward = Route { arm: :west, turn: :left }.point(300.0, 20.0)
  expect northward.x.is_near(560.0, 0.001) and northward.y < 100.0
}

test "a route has no jumps, and its pace keeps a driver's speed even" {
  route = Route { arm: each(Arm.all), turn: each(Turn.all) }
  offset = each(15.0, 100.0)
  var along = -300.0
  while along < 300.0 {
    next = route.onward(along, offset, 1.0)
    expect route.point(along, offset).distance_to(route.point(next, offset)).is_near(1.0, 0.01)
    along = next
  }
}

test "the road has rounded corners, and ends with the map" {
  expect is_on_road(Vector(10.0, 470.0)) and is_on_road(Vector(656.0, 476.0))
  expect not is_on_road(Vector(10.0, 475.0)) and not is_on_road(Vector(665.0, 485.0))
  expect not is_on_road(Vector(-1.0, 360.0))
}

test "a route can tell how far along it any point of the road is" (
  route: Route,
  along: i8,
  offset: u8,
) {
  (wanted_along, wanted_offset) = (2.0 * F64(along), F64(offset % 113))
  (found_along, found_offset) = route.locate(route.point(wanted_along, wanted_offset))
  expect found_along.is_near(wanted_along, 1e-9) and found_offset.is_near(wanted_offset, 1e-9)
}
