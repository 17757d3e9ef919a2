import ./roads { Route }
import ./vehicle { Kind, Steering }

// Its front axle is at (200, 400), and it faces east.
fn street_with(kind: Kind) -> Street {
  var street = Street()
  _ = street.admit(Vehicle(0, kind, Pose(kind, Route { arm: :west }, -340.0, 40.0)))
  street
}

// The true distance to the vehicle's outline, worked out from its edges and not from `gap_to`.
fn distance_to_outline(outline: Body, point: Vector) -> F64 {
  corners = outline.corners()
  var least = F64.infinity()
  for i, from in corners {
    edge = corners[(i + 1) % 4] - from
    share = ((point - from).dot(edge) / edge.dot(edge)).clamp(0.0, 1.0)
    least = min(least, point.distance_to(from + edge * share))
  }

  least
}

test "a cone is refused off the road, under a car, on a cone and from an empty truck" {
  var street = street_with(:car)
  expect street.put_cone(Vector(100.0, 100.0), none) fails :off_the_road
  expect street.put_cone(Vector(190.0, 420.0), none) fails :under_a_vehicle
  for i in 0..10 { street.put_cone(Vector(400.0 + 20.0 * F64(i), 400.0), none) }
  expect street.put_cone(Vector(800.0, 400.0), none) fails :truck_is_empty
  expect street.put_cone(Vector(425.0, 400.0), Vector(400.0, 400.0)) fails :on_a_cone
  street.put_cone(Vector(398.0, 400.0), Vector(400.0, 400.0))
  expect street.cones.on_road[0].x == 398.0 and street.cones.on_road.size == 10
}

test "no two cones ever share a spot, so each can be known by its place" (moves: List<(u8, u8)>) {
  var street = Street()
  for (from, to) in moves {
    place = Vector(400.0 + 7.0 * F64(from % 32), 400.0)
    spot = Vector(400.0 + 7.0 * F64(to % 32), 400.0)
    street.put_cone(spot, place) catch :on_a_cone | :truck_is_empty {}
    expect street.cones.on_road.all(cone => street.cones.on_road.count(other => other == cone) == 1)
  }
}

test "a car can't leap over a cone" {
  var street = street_with(:car), road = Pavement()
  street.put_cone(Vector(240.0, 400.0), none)
  expect not street.drive(0, Pose(:car, Route { arm: :west }, -200.0, 40.0), edit road, 0)
}

test "a blind driver never touches a cone, even between ticks" (
  kind: Kind,
  x: u8,
  y: u8,
  aim: u8,
  is_sharp: Bool,
) {
  var street = street_with(kind), road = Pavement()
  cone = Vector(230.0 + F64(x % 64), 370.0 + F64(y % 64))
  street.put_cone(cone, none)
  steering = Steering { aim: F64(aim % 100), is_sharp }
  for _ in 0..60 {
    _ = street.drive(0, street.vehicles[0].pose.advanced(kind, steering, 4.0), edit road, 0)
    moved = street.vehicles[0]
    for share in [0.25, 0.5, 0.75, 1.0] {
      expect distance_to_outline(moved.last_body.blend(moved.pose.body, share), cone) >= 7.0
    }
  }
}

test "bodies overlap when they cross, and not when they only pass" {
  car = Body { center: Vector {}, heading: Vector(1.0, 0.0), half_length: 25.0, half_width: 13.0 }
  expect car.overlaps(Body { ..car, center: Vector(37.0, 0.0), heading: Vector(0.0, 1.0) })
  expect not car.overlaps(Body { ..car, center: Vector(39.0, 0.0), heading: Vector(0.0, 1.0) })
  expect not car.overlaps(Body { ..car, center: Vector(5.0, 27.0) })
}

// Which side of the line from `from` to `to` a point is on. It's positive on the right.
fn side_of(from: Vector, to: Vector, point: Vector) -> F64 { (to - from).right().dot(point - from) }

// Whether two outlines share any road, worked out from their edges and not from `overlaps`.
fn share_road(one: Body, other: Body) -> Bool {
  (ours, theirs) = (one.corners(), other.corners())
  for i, a in ours {
    for j, c in theirs {
      (b, d) = (ours[(i + 1) % 4], theirs[(j + 1) % 4])
      if side_of(a, b, c) * side_of(a, b, d) < 0.0 and side_of(c, d, a) * side_of(c, d, b) < 0.0 {
        return true
      }
    }
  }

  one.gap_to(other.center) < 0.0 or other.gap_to(one.center) < 0.0
}

// The street's claim takes `overlaps` at its word.
test "bodies overlap just when they share some road" (
  kinds: [Kind; 2],
  x: i8,
  y: i8,
  angles: [u8; 2],
) {
  bodies = List.filled_by(2, i => Body {
    center: Vector(F64(x) + 0.3, F64(y) + 0.3) * (F64(i) / 2.0),
    heading: Vector(1.0, 0.0).turned(F64(angles[i]) + F64(i) / 100.0),
    half_length: kinds[i].length / 2.0,
    half_width: kinds[i].width / 2.0,
  })

  expect bodies[0].overlaps(bodies[1]) == share_road(bodies[0], bodies[1])
}
