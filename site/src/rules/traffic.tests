import ./bands { add_band }
import ./cones
import ./crew { Crew }
import ./pavement { Pigment }
import ./plan { Plan }
import ./score

// A street with just one vehicle, which is about to come onto the map.
fn lone(kind: Kind, offset: F64, wants_to_turn: Bool = false, arm: Arm = :west) -> Traffic {
  var traffic = Traffic(0, 1)
  course = Course { steering: Steering { aim: offset } }
  mind = Driver { vehicle_id: 0, course, speed: 3.0, wants_to_turn }
  traffic.add(kind, Pose(kind, Route { arm }, -arm.length() - 60.0, offset), mind)
  traffic
}

// Runs until the vehicle has left, and returns each place that it was in.
fn journey(edit traffic: Traffic, edit road: Pavement) -> List<Vector> {
  var places = List<Vector>(), is_in_view = false
  while traffic.street.vehicles.first() is some(own) {
    places.push(own.pose.body.center)
    is_in_view = own.pose.body.corners().any(grid.is_on_map)
    expect places.size < 60 * 30
    _ = traffic.advance(edit road, u32(places.size))
  }

  // Nobody vanishes while they can be seen.
  expect not is_in_view
  places
}

fn y_at(places: [Vector], x: F64) -> F64 {
  (places.first_where(place => place.x >= x) else panic("it never got there")).y
}

// How far to the right of the middle of the road the vehicle's front axle is, as it nears the
// signal.
fn offset_at_signal(take traffic: Traffic, take road: Pavement) -> F64 {
  for now in 0..20 * 30 {
    _ = traffic.advance(edit road, u32(now))
    own = traffic.street.vehicles[0]
    from_center = own.pose.body.point(own.kind.wheelbase / 2.0, 0.0) - roads.center
    heading = own.pose.route.arm.heading
    if from_center.dot(heading) > -215.0 { return from_center.dot(heading.right()) }
  }

  panic("it never got there")
}

test "cars and buses drive to the middle of a lane, wherever it's painted" {
  (kind, arm, middle, miss) = (each(Kind.car, Kind.bus), each(Arm.all), each(40, 58), each(-14, 14))
  var road = Pavement()
  for line in [middle - 22, middle + 22] { add_band(edit road, :white, line - 2, line + 2, arm) }
  traffic = lone(kind, F64(middle + miss), arm: arm)
  expect offset_at_signal(traffic, road).is_near(F64(middle), 0.1)
  expect offset_at_signal(traffic, Pavement()).is_near(F64(middle + miss), 0.1)
}

test "a cyclist rides along green paint, and otherwise keeps to the curb" {
  (color, arm, middle) = (each(Pigment.all), each(Arm.all), each(76, 90))
  var road = Pavement()
  add_band(edit road, color, middle - 5, middle + 5, arm)
  expected = if color == :green { F64(middle) } else { 102.0 }
  expect offset_at_signal(lone(:bicycle, 97.0, arm: arm), road).is_near(expected, 0.1)
}

test "a restless driver changes lanes once" {
  (from, to) = each((25.0, 71.0), (71.0, 25.0))
  var traffic = lone(:car, from)
  traffic.drivers[0].restless_at = -520.0
  expect offset_at_signal(traffic, plan.road_before_work([])).is_near(to, 1.0)
}

test "every kind of vehicle goes round a cone, and leaves it standing" {
  var traffic = lone(each(Kind.all), 85.0), road = Pavement()
  traffic.put_cone(Vector(250.0, 455.0), none)
  expect y_at(journey(edit traffic, edit road), 250.0) < 440.0
  expect traffic.street.cones.on_road.size == 1
}

test "a driver who's walled in throws cones back on the truck until there's a way through" {
  var traffic = lone(:bus, 25.0), road = Pavement()
  for y in [372.0, 400.0, 428.0, 456.0] { traffic.put_cone(Vector(250.0, y), none) }
  _ = journey(edit traffic, edit road)
  expect traffic.street.cones.on_road.map(cone => cone.y) == [428.0, 456.0]
  expect traffic.street.cones.on_truck == 8
}

test "a driver stands for a second before honking at a cone, and for three before throwing it" {
  kind = each(Kind.all)
  var traffic = lone(kind, 60.0), road = Pavement()
  for y in 360..=472 by 16 { traffic.put_cone(Vector(250.0, F64(y)), none) }
  var seen = List<(Int, Incident)>(), ticks_still = 0
  for now in 0..30 * 30 {
    incidents = traffic.advance(edit road, u32(now))
    own = traffic.street.vehicles[0]
    ticks_still = if own.last_body.stride_to(own.pose.body) < 0.001 { ticks_still + 1 } else { 0 }
    for incident in incidents { seen.push((ticks_still / 30, incident)) }
    if seen.size == 2 { break }
  }

  expect seen[0] == (1, :honked(kind))
  expect seen[1] is (3, :threw_cone(_))
}

test "a roadblock doesn't last just because its cones are nudged" {
  var traffic = lone(:car, 60.0), road = Pavement()
  for y in [372.0, 400.0, 428.0, 456.0] { traffic.put_cone(Vector(100.0, y), none) }
  for now in 0..30 * 30 {
    if now % 60 == 0 {
      nudge = Vector(0.0, if now % 120 == 0 { 1.0 } else { -1.0 })
      for cone in copy traffic.street.cones.on_road { traffic.put_cone(cone + nudge, cone) }
    }

    _ = traffic.advance(edit road, u32(now))
  }

  expect traffic.street.cones.on_truck > 6
}

// The player shifts every cone, this many ticks after the driver has first had to stop.
type Meddling { tick: u8, x: i8, y: i8 }

test "however cones are shuffled, nobody stands at them for over three seconds of green between throws" (
  kind: Kind,
  meddlings: List<Meddling>,
) {
  var traffic = lone(kind, 60.0), road = Pavement(), since_stop = 0, ticks_still = 0
  for y in 360..=472 by 16 { traffic.put_cone(Vector(100.0, F64(y)), none) }
  for now in 0..35 * 30 {
    incidents = traffic.advance(edit road, u32(now))
    own = traffic.street.vehicles[0]

    // From here on it might stop for the signal.
    if own.pose.along > -220.0 { break }
    is_still = own.last_body.stride_to(own.pose.body) < 0.001
    if is_still and signals.light(:west, u32(now)) is not (:red | :amber) { ticks_still += 1 }
    expect ticks_still <= 3 * 30 + 1
    if incidents.any(incident => incident is :threw_cone(_)) { ticks_still = 0 }

    if is_still or since_stop > 0 { since_stop += 1 }
    meddling = meddlings.first_where(one => Int(one.tick) + 1 == since_stop) else continue
    for cone in copy traffic.street.cones.on_road {
      spot = cone + Vector(F64(meddling.x), F64(meddling.y)) / 4.0
      if traffic.street.refusal(spot, cone) is none { traffic.put_cone(spot, cone) }
    }
  }
}

test "a driver turns where there's an arrow, and not where it's only planned" {
  var traffic = lone(:car, 71.0, wants_to_turn: true), road = plan.road_before_work([])
  expect journey(edit traffic, edit road).any(place => place.y > 700.0)

  traffic = lone(:car, 71.0, wants_to_turn: true)
  road = plan.road_before_work([Arm.west])
  expect journey(edit traffic, edit road).any(place => place.x > 1000.0)
}

// The turn that's chosen by a car that passes the west signal at this second.
fn turn_taken(offset: F64, wants_to_turn: Bool, second: u32) -> roads.Turn {
  var traffic = Traffic(0, 1), road = plan.road_before_work([])
  course = Course { steering: Steering { aim: offset } }
  mind = Driver { vehicle_id: 0, course, speed: 4.0, wants_to_turn }
  traffic.add(:car, Pose(:car, Route { arm: :west }, -190.0, offset), mind)
  _ = traffic.advance(edit road, second * 30)
  traffic.street.vehicles[0].pose.route.turn
}

// The west arm has its left-turn light for the first three seconds.
test turn_taken {
  25.0, true, 1  => :left
  25.0, true, 5  => :straight
  25.0, false, 1 => :straight
  48.0, true, 1  => :straight
  71.0, true, 5  => :right
  71.0, false, 5 => :straight
}

test "a car doesn't stop dead on its way out of a tight right turn" {
  var traffic = Traffic(0, 1), road = Pavement()
  mind = Driver { vehicle_id: 0, course: Course { steering: Steering { aim: 96.0 } }, speed: 4.0 }
  start = F64(each(-180..-176))
  traffic.add(:car, Pose(:car, Route { arm: :west, turn: :right }, start, 96.0), mind)
  places = journey(edit traffic, edit road)
  for i in 1..places.size { expect places[i].distance_to(places[i - 1]) > 1.0 }
}

test "a later driver follows the tracks that an earlier one printed" {
  var road = Pavement()
  for x in 100..150 {
    for y in 360..470 { road.coat(plan.cell_of(Vector(F64(x), F64(y))), :white, 0) }
  }

  var first = lone(:car, 60.0), second = lone(:car, 48.0)
  expect y_at(journey(edit first, edit road), 400.0) == 420.0
  expect y_at(journey(edit second, edit road), 400.0).is_near(420.0, 1.0)
}

test "once the tracks that led a car astray are scrubbed, the next drives as if they never were" {
  wanted = Plan([Arm.west])
  var clean = copy wanted.finished, road = copy wanted.finished

  // These are a car's, and veer from the outer lane toward the inner one.
  for x in 0..240 {
    for across in [-13, -12, -11, -10, 9, 10, 11, 12] {
      cell = plan.cell_of(Vector(F64(x), F64(431 - x / 6 + across)))
      if road.depth(cell, :white) == 0 { road.layers[Int(Pigment.white)].set_depth(cell, 20) }
    }
  }

  var first = lone(:car, 71.0), misled = lone(:car, 71.0), next = lone(:car, 71.0)
  usual = journey(edit first, edit clean)
  expect y_at(usual, 240.0).is_near(431.0, 1.0)
    and y_at(journey(edit misled, edit road), 240.0) < 408.0

  var painters = Crew(wanted.markings.size)
  for square, _ in score.gains(road, wanted) { painters.send_to_scrub(:rosa, square) }
  while not painters.orders.is_empty() { painters.advance(wanted, [], edit road, 0) }
  expect journey(edit next, edit road) == usual
}

test "every kind of vehicle prints the color that it crossed, in line with its wheels and nowhere else" {
  (kind, tracks) = each(
    (Kind.bicycle, [(461, 463), (461, 463)]),
    (Kind.car, [(407, 411), (429, 433)]),
    (Kind.bus, [(403, 409), (431, 437)]),
  )
  color = each(Pigment.all)
  var traffic = lone(kind, if kind == :bicycle { 102.0 } else { 60.0 }), road = Pavement()
  for y in 250..520 { road.coat(plan.cell_of(Vector(100.0, F64(y))), color, 0) }
  _ = journey(edit traffic, edit road)
  for y in 250..520 {
    is_in_track = tracks.any(((from, to)) => from <= y < to)
    prints = List.filled_by(200, x => x).filter(x => {
      x != 100 and road.depth(plan.cell_of(Vector(F64(x), F64(y))), color) > 0
    })

    expect if is_in_track { prints == [144, 188] } else { prints.is_empty() }
  }

  expect totals(road).count(total => total > 0) == 1
}

fn totals(road: Pavement) -> List<Int> {
  road.layers.map(layer => layer.tiles.values().sum(tile => tile.depths.sum(depth => Int(depth))))
}

test "a bus that fights its way through cones and wet paint leaves no more than there was" {
  var traffic = lone(:bus, 25.0), road = Pavement()
  for y in 360..470 { road.coat(plan.cell_of(Vector(200.0, F64(y))), :yellow, 0) }
  for y in [372.0, 400.0, 428.0, 456.0] { traffic.put_cone(Vector(250.0, y), none) }
  _ = journey(edit traffic, edit road)
  expect traffic.street.cones.on_truck == 8
  [white, yellow, green, red] = totals(road) else panic("there are four colors")
  expect (white, green, red) == (0, 0, 0)

  // Its two tracks are 6 cells wide, and it can only have carried off paint from those.
  expect (110 - 12) * 240 < yellow < 110 * 240
}

test "wherever cones are dropped, nobody is stuck for good" {
  set_time_limit(2m)
  seed = each(1..=4)
  var traffic = Traffic(70, seed), road = plan.road_before_work([Arm.north]), rng = random.new(seed)
  for now in 0..240 * 30 {
    if now == 90 * 30 { traffic.per_minute = 0 }
    if now % 30 == 0 and traffic.per_minute > 0 {
      from = cones.next_to_move(traffic.street.cones, edit rng)
      spot = Arm.all[rng.below(4)].point(-F64(rng.below(300)), F64(rng.between(-110, 110)))
      if traffic.street.refusal(spot, from) is none { traffic.put_cone(spot, from) }
    }

    _ = traffic.advance(edit road, u32(now))
  }

  expect traffic.arrivals > 60 and traffic.drivers.is_empty()
}

test "a driver waits short of the stop bar while the light is red" {
  var traffic = lone(each(Kind.all), 71.0), road = Pavement()
  for now in 12 * 30..24 * 30 { _ = traffic.advance(edit road, u32(now)) }
  body = traffic.street.vehicles[0].pose.body
  expect body.point(body.half_length, 0.0).x.is_near(352.0, 1.0)
}

// One car comes from the west in the outer lane, and has stopped at the red light by 19 seconds.
// Its light turns green at 28.
fn waiting_at_red(cones: [Vector]) -> Traffic {
  var traffic = lone(:car, 71.0), road = plan.road_before_work([])
  for now in 12 * 30..19 * 30 { _ = traffic.advance(edit road, u32(now)) }
  nose = traffic.street.vehicles[0].pose.body.point(25.0, 0.0)
  expect nose.distance_to(Vector(352.0, 431.0)) < 1.0
  for cone in cones { traffic.put_cone(cone, none) }

  traffic
}

fn wall_at(x: F64) -> List<Vector> { [372.0, 400.0, 428.0, 456.0].map(y => Vector(x, y)) }

// `ticks_still` is how long the vehicle had stood where it was.
data Outburst { incident: Incident, tick: Int, ticks_still: Int }

// The first two things that a lone driver does about cones, from 19 seconds on.
fn outbursts(take traffic: Traffic) -> List<Outburst> {
  var road = plan.road_before_work([]), seen = List<Outburst>(), ticks_still = 0
  for tick in 19 * 30..60 * 30 {
    incidents = traffic.advance(edit road, u32(tick))
    own = traffic.street.vehicles[0]
    ticks_still = if own.last_body.stride_to(own.pose.body) < 0.001 { ticks_still + 1 } else { 0 }
    for incident in incidents { seen.push(Outburst { incident, tick, ticks_still }) }
    if seen.size == 2 { break }
  }

  seen
}

test "cones in front of a waiting car stand through the red" {
  [honk, throw] = outbursts(waiting_at_red(wall_at(372.0))) else panic("it's walled in")
  expect honk.incident == :honked(:car) and honk.tick + 1 == 29 * 30
  expect throw.incident is :threw_cone(_) and throw.tick + 1 == 31 * 30
}

test "a driver who has room creeps round a cone on green, and leaves it standing" {
  var traffic = waiting_at_red([Vector(390.0, 431.0)]), road = plan.road_before_work([])
  for now in 19 * 30..40 * 30 { expect traffic.advance(edit road, u32(now)).is_empty() }
  expect traffic.drivers.is_empty() and traffic.street.cones.on_road == [Vector(390.0, 431.0)]
}

test "a driver who's walled in beyond the intersection throws a cone whatever the light" {
  [honk, throw] = outbursts(waiting_at_red(wall_at(700.0))) else panic("it's walled in")
  expect honk.incident == :honked(:car) and honk.ticks_still == 30
  expect throw.incident is :threw_cone(_) and throw.ticks_still == 90
  expect signals.light(:west, u32(throw.tick)) is :amber | :red
}

test "wherever a driver is walled in, only time on green or past the stop line runs their patience out" (
  kind: Kind,
  arm: Arm,
  wall: i8,
  start: u8,
) {
  var traffic = lone(kind, 60.0, arm: arm), road = Pavement(), counted = 0
  for offset in 0..=112 by 16 {
    traffic.put_cone(arm.point(roads.signal_line + F64(wall), F64(offset)), none)
  }

  for now in 6 * u32(start)..6 * u32(start) + 60 * 30 {
    incidents = traffic.advance(edit road, now)
    own = traffic.street.vehicles[0]
    nose = (own.pose.body.point(kind.length / 2.0, 0.0) - roads.center).dot(arm.heading)
    counts = own.last_body.stride_to(own.pose.body) < 0.001
      and (nose > roads.signal_line + 1.0 or signals.light(arm, now) is not (:red | :amber))
    if counts { counted += 1 }
    if counted == 90 {
      expect incidents is [:threw_cone(_)]
      return
    }

    expect traffic.is_honking(0, now) == (counts and counted >= 30)
    expect if counts and counted == 30 {
      incidents == [:honked(kind)]
    } else {
      incidents.is_empty()
    }
  }

  panic("it never threw a cone")
}

// Adds a vehicle from the west, at its top speed.
fn join(edit traffic: Traffic, kind: Kind, along: F64, offset: F64) {
  course = Course { steering: Steering { aim: offset } }
  mind = Driver { vehicle_id: traffic.arrivals, course, speed: kind.top_speed }
  pose = Pose(kind, Route { arm: :west }, along, offset)
  expect traffic.street.admit(Vehicle(traffic.arrivals, kind, pose))
  traffic.drivers.push(mind)
  traffic.arrivals += 1
}

// Runs two vehicles on a well marked road, for as long as the west has a green light. They should
// keep apart by looking, without either having to back up.
fn stay_apart(take traffic: Traffic) -> Bool {
  var road = plan.road_before_work([])
  for now in 0..10 * 30 {
    _ = traffic.advance(edit road, u32(now))
    [one, other] = traffic.street.vehicles else break
    if one.pose.body.overlaps(other.pose.body) { return false }
    if one.is_backing() or other.is_backing() { return false }
  }

  true
}

// Two cars are level and beyond the intersection, and each has turned toward the other's lane.
fn in_a_standoff() -> Traffic {
  var traffic = Traffic(0, 1), road = Pavement()
  for (offset, aim) in [(25.0, 71.0), (71.0, 25.0)] {
    join(edit traffic, :car, 200.0, offset)
    traffic.drivers[traffic.arrivals - 1].course.steering.aim = aim
  }

  for now in 0..30 {
    _ = traffic.advance(edit road, u32(now))
    if traffic.drivers.any(mind => mind.is_backing()) { return traffic }
  }

  panic("neither gave way")
}

test "of two drivers who block each other, one backs up a little and lets the other go first" {
  var traffic = in_a_standoff(), road = Pavement()
  expect traffic.drivers.count(mind => mind.is_backing()) == 1
  loser = traffic.drivers.find_where(mind => mind.is_backing()) else panic("one is")
  from = traffic.street.vehicles[loser].pose.along
  var least = from
  for now in 30..100 {
    _ = traffic.advance(edit road, u32(now))
    least = min(least, traffic.street.vehicles[loser].pose.along)
    expect not traffic.street.vehicles[1 - loser].is_backing()
  }

  (behind, ahead) = (traffic.street.vehicles[loser].pose, traffic.street.vehicles[1 - loser].pose)
  expect from - 50.0 < least < from and from < behind.along < ahead.along - 50.0
}

test "a driver who backs up to a cone stops, and throws it after three seconds" {
  var traffic = in_a_standoff(), road = Pavement(), ticks_still = 0
  loser = traffic.drivers.find_where(mind => mind.is_backing()) else panic("one is")
  cone = traffic.street.vehicles[loser].pose.body.point(-25.0 - 11.5, 0.0)
  traffic.put_cone(cone, none)
  for now in 30..10 * 30 {
    incidents = traffic.advance(edit road, u32(now))
    own = traffic.street.vehicles[loser]
    expect own.pose.body.gap_to(cone) >= 11.0
    if own.last_body == own.pose.body { ticks_still += 1 }
    if incidents.has(:threw_cone(cone)) { break }
  }

  expect ticks_still == 3 * 30 and traffic.street.cones.on_truck == 10
  expect_to_empty(traffic, road, 10 * 30)
}

test "two restless drivers don't swap lanes through each other" {
  var traffic = Traffic(0, 1)
  join(edit traffic, :car, 180.0, 25.0)
  join(edit traffic, :car, F64(each(160..200)), 71.0)
  for edit mind in traffic.drivers { mind.restless_at = 200.0 }
  expect stay_apart(traffic)
}

test "a car doesn't turn right through a cyclist" {
  var traffic = Traffic(0, 1)
  join(edit traffic, :car, -200.0, 71.0)
  join(edit traffic, :bicycle, F64(each(-240..-140)), 102.0)
  traffic.drivers[0].wants_to_turn = true
  expect stay_apart(traffic)
}

test "wherever a car turns or changes lanes, it keeps clear of a vehicle in another lane" (
  is_inner: Bool,
  wants_to_turn: Bool,
  restless_after: [u8; 2],
  lead: i8,
) {
  kind = each(Kind.all)
  (lane, other_lane) = if is_inner { (25.0, 71.0) } else { (71.0, 25.0) }
  var traffic = Traffic(0, 1)
  join(edit traffic, :car, -200.0, lane)
  join(edit traffic, kind, -200.0 + F64(lead), if kind == :bicycle { 102.0 } else { other_lane })
  traffic.drivers[0].wants_to_turn = wants_to_turn
  traffic.drivers[0].restless_at = 160.0 + F64(restless_after[0])
  if kind == :car {
    traffic.drivers[1].restless_at = 160.0 + F64(restless_after[1])
  }

  expect stay_apart(traffic)
}

pub fn are_all_apart(traffic: Traffic) -> Bool {
  for i, own in traffic.street.vehicles {
    if traffic.street.vehicles[..i].any(other => own.pose.body.overlaps(other.pose.body)) {
      return false
    }
  }

  true
}

pub fn count_gone(traffic: Traffic) -> Int { traffic.arrivals - traffic.drivers.size }

pub fn with_just(take street: Street, take drivers: List<Driver>) -> Traffic {
  Traffic { ..Traffic(0, 1), street, arrivals: drivers.size, drivers }
}

// Stops the arrivals and leaves the cones alone. Everyone has to drive off the map, keeping apart.
pub fn expect_to_empty(take traffic: Traffic, take road: Pavement, from: u32) {
  traffic.per_minute = 0
  for now in from..from + 180 * 30 {
    in_view = traffic.street.vehicles.filter_map(own => {
      if own.pose.body.corners().any(grid.is_on_map) { own.id } else { none }
    })

    _ = traffic.advance(edit road, now)
    expect are_all_apart(traffic)
    expect in_view.all(id => traffic.street.vehicles.any(own => own.id == id))
    if traffic.drivers.is_empty() { return }
  }

  panic("someone is stuck")
}

test "on a well marked road, vehicles keep apart and turn both ways" {
  set_time_limit(2m)
  var traffic = Traffic(100, each(1..=12))
  var road = plan.road_before_work([])
  var turns = Set<roads.Turn>()
  for now in 0..120 * 30 {
    _ = traffic.advance(edit road, u32(now))
    for own in traffic.street.vehicles { turns.add(own.pose.route.turn) }
    expect are_all_apart(traffic) and not traffic.drivers.any(mind => mind.is_backing())
  }

  expect turns.size == 3
}
