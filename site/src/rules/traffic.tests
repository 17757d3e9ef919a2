// How drivers keep to lanes, turn, stop and stay apart. What they do about cones is in
// patience.tests, their tracks are in tracks.tests, and the helpers are in traffic.fakes.
import ./helpers { add_band, next_to_move }
import ./pavement { Pigment }
import ./plan

// How far to the right of the middle of the road the vehicle's front axle is, as it nears the
// signal.
fn offset_at_signal(take traffic: Traffic, take road: Pavement) -> F64 {
  for now in 0..20 * 30 {
    _ = traffic.advance(edit road, u32(now))
    own = traffic.street.vehicles[0]
    from_center = own.pose.body.point(own.kind.wheelbase / 2.0, 0.0) - roads.center
    heading = own.pose.route.arm.heading
    if from_center.dot(heading) > -215.0 { return from_center.dot(heading.right()) }
  }

  panic("it never got there")
}

test "cars and buses drive to the middle of a lane, wherever it's painted" {
  (kind, arm, middle, miss) = (each(Kind.car, Kind.bus), each(Arm.all), each(40, 58), each(-14, 14))
  var road = Pavement()
  for line in [middle - 22, middle + 22] { add_band(edit road, :white, line - 2, line + 2, arm) }
  traffic = lone(kind, F64(middle + miss), arm: arm)
  expect offset_at_signal(traffic, road).is_near(F64(middle), 0.1)
  expect offset_at_signal(traffic, Pavement()).is_near(F64(middle + miss), 0.1)
}

test "a cyclist rides along green paint, and otherwise keeps to the curb" {
  (color, arm, middle) = (each(Pigment.all), each(Arm.all), each(76, 90))
  var road = Pavement()
  add_band(edit road, color, middle - 5, middle + 5, arm)
  expected = if color == :green { F64(middle) } else { 102.0 }
  expect offset_at_signal(lone(:bicycle, 97.0, arm: arm), road).is_near(expected, 0.1)
}

test "a restless driver changes lanes once" {
  (from, to) = each((25.0, 71.0), (71.0, 25.0))
  var traffic = lone(:car, from)
  traffic.drivers[0].restless_at = -520.0
  expect offset_at_signal(traffic, plan.road_before_work([])).is_near(to, 1.0)
}

test "a driver turns where there's an arrow, and not where it's only planned" {
  var traffic = lone(:car, 71.0, wants_to_turn: true), road = plan.road_before_work([])
  expect journey(edit traffic, edit road).any(place => place.y > 700.0)

  traffic = lone(:car, 71.0, wants_to_turn: true)
  road = plan.road_before_work([Arm.west])
  expect journey(edit traffic, edit road).any(place => place.x > 1000.0)
}

// The turn that's chosen by a car that passes the west signal at this second.
fn turn_taken(offset: F64, wants_to_turn: Bool, second: u32) -> roads.Turn {
  var traffic = Traffic(0, 1), road = plan.road_before_work([])
  join(edit traffic, :car, -190.0, offset, wants_to_turn: wants_to_turn)
  _ = traffic.advance(edit road, second * 30)
  traffic.street.vehicles[0].pose.route.turn
}

// The west arm has its left-turn light for the first three seconds.
test turn_taken {
  25.0, true, 1  => :left
  25.0, true, 5  => :straight
  25.0, false, 1 => :straight
  48.0, true, 1  => :straight
  71.0, true, 5  => :right
  71.0, false, 5 => :straight
}

test "a car doesn't stop dead on its way out of a tight right turn" {
  var traffic = Traffic(0, 1), road = Pavement()
  join(edit traffic, :car, F64(each(-180..-176)), 96.0, route: Route { arm: :west, turn: :right })
  places = journey(edit traffic, edit road)
  for i in 1..places.size { expect places[i].distance_to(places[i - 1]) > 1.0 }
}

test "a driver waits short of the stop bar while the light is red" {
  var traffic = lone(each(Kind.all), 71.0), road = Pavement()
  for now in 12 * 30..24 * 30 { _ = traffic.advance(edit road, u32(now)) }
  body = traffic.street.vehicles[0].pose.body
  expect body.point(body.half_length, 0.0).x.is_near(352.0, 1.0)
}

// Runs two vehicles on a well marked road, for as long as the west has a green light. They should
// keep apart by looking, without either having to back up.
fn stay_apart(take traffic: Traffic) -> Bool {
  var road = plan.road_before_work([])
  for now in 0..10 * 30 {
    _ = traffic.advance(edit road, u32(now))
    [one, other] = traffic.street.vehicles else break
    if one.pose.body.overlaps(other.pose.body) { return false }
    if one.is_backing() or other.is_backing() { return false }
  }

  true
}

test "two restless drivers don't swap lanes through each other" {
  var traffic = Traffic(0, 1)
  join(edit traffic, :car, 180.0, 25.0)
  join(edit traffic, :car, F64(each(160..200)), 71.0)
  for edit mind in traffic.drivers { mind.restless_at = 200.0 }
  expect stay_apart(traffic)
}

test "a car doesn't turn right through a cyclist" {
  var traffic = Traffic(0, 1)
  join(edit traffic, :car, -200.0, 71.0)
  join(edit traffic, :bicycle, F64(each(-240..-140)), 102.0)
  traffic.drivers[0].wants_to_turn = true
  expect stay_apart(traffic)
}

test "wherever a car turns or changes lanes, it keeps clear of a vehicle in another lane" (
  is_inner: Bool,
  wants_to_turn: Bool,
  restless_after: [u8; 2],
  lead: i8,
) {
  kind = each(Kind.all)
  (lane, other_lane) = if is_inner { (25.0, 71.0) } else { (71.0, 25.0) }
  var traffic = Traffic(0, 1)
  join(edit traffic, :car, -200.0, lane)
  join(edit traffic, kind, -200.0 + F64(lead), if kind == :bicycle { 102.0 } else { other_lane })
  traffic.drivers[0].wants_to_turn = wants_to_turn
  traffic.drivers[0].restless_at = 160.0 + F64(restless_after[0])
  if kind == :car {
    traffic.drivers[1].restless_at = 160.0 + F64(restless_after[1])
  }

  expect stay_apart(traffic)
}

test "on a well marked road, vehicles keep apart and turn both ways" {
  set_time_limit(2m)
  var traffic = Traffic(100, each(1..=12))
  var road = plan.road_before_work([])
  var turns = Set<roads.Turn>()
  for now in 0..120 * 30 {
    _ = traffic.advance(edit road, u32(now))
    for own in traffic.street.vehicles { turns.add(own.pose.route.turn) }
    expect are_all_apart(traffic) and not traffic.drivers.any(mind => mind.is_backing())
  }

  expect turns.size == 3
}

test "wherever cones are dropped, nobody is stuck for good" {
  set_time_limit(2m)
  seed = each(1..=4)
  var traffic = Traffic(70, seed), road = plan.road_before_work([Arm.north]), rng = random.new(seed)
  for now in 0..240 * 30 {
    if now == 90 * 30 { traffic.per_minute = 0 }
    if now % 30 == 0 and traffic.per_minute > 0 {
      from = next_to_move(traffic.street.cones, edit rng)
      spot = Arm.all[rng.below(4)].point(-F64(rng.below(300)), F64(rng.between(-110, 110)))
      if traffic.street.refusal(spot, from) is none { traffic.put_cone(spot, from) }
    }

    _ = traffic.advance(edit road, u32(now))
  }

  expect traffic.arrivals > 60 and traffic.drivers.is_empty()
}
