test "every marking is on the road, and no two share a cell" {
  points = Plan(Arm.all).markings.flat_map(marking => marking.points)
  expect points.all(roads.is_on_road)
  expect Set.of(points.map(cell_of)).size == points.size
}

test "a crosswalk's four parts add up to ten stripes and a stop bar" {
  parts = markings_of(:north).filter(marking => marking.pattern == :crosswalk)
  expect parts.size == 4
  expect parts.sum(part => part.points.size) == 10 * 34 * 11 + 8 * 106
}

test "only the repaved arms start bare" {
  (on_west, on_east) = (cell_of(Vector(100.0, 362.0)), cell_of(Vector(1000.0, 362.0)))
  road = road_before_work([Arm.west])
  expect road.color_at(on_west) is none and road.color_at(on_east) == :yellow
  expect Plan([Arm.west]).finished.color_at(on_west) == :yellow
}
