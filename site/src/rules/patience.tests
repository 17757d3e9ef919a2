// What a driver does about cones: going round them, or else honking and throwing one back.
import ./pavement { Pavement }
import ./plan
import ./roads { Arm }
import ./signals
import ./traffic { Incident, Traffic, is_still, journey, lone, wall_at, y_at }
import ./vector { Vector }
import ./vehicle { Kind }

test "every kind of vehicle goes round a cone, and leaves it standing" {
  var traffic = lone(each(Kind.all), 85.0), road = Pavement()
  traffic.put_cone(Vector(250.0, 455.0), none)
  expect y_at(journey(edit traffic, edit road), 250.0) < 440.0
  expect traffic.street.cones.on_road.size == 1
}

test "a driver who's walled in throws cones back on the truck until there's a way through" {
  var traffic = lone(:bus, 25.0), road = Pavement()
  for cone in wall_at(250.0) { traffic.put_cone(cone, none) }
  _ = journey(edit traffic, edit road)
  expect traffic.street.cones.on_road.map(cone => cone.y) == [428.0, 456.0]
  expect traffic.street.cones.on_truck == 8
}

// `ticks_still` is how long the vehicle had stood where it was.
data Outburst { incident: Incident, tick: Int, ticks_still: Int }

// The first two things that a lone driver does about cones, between these two seconds.
fn outbursts(take traffic: Traffic, take road: Pavement, from: Int, to: Int) -> List<Outburst> {
  var seen = List<Outburst>(), ticks_still = 0
  for tick in from * 30..to * 30 {
    incidents = traffic.advance(edit road, u32(tick))
    ticks_still = if is_still(traffic.street.vehicles[0]) { ticks_still + 1 } else { 0 }
    for incident in incidents { seen.push(Outburst { incident, tick, ticks_still }) }
    if seen.size == 2 { break }
  }

  seen
}

test "a driver stands for a second before honking at a cone, and for three before throwing it" {
  kind = each(Kind.all)
  var traffic = lone(kind, 60.0)
  for y in 360..=472 by 16 { traffic.put_cone(Vector(250.0, F64(y)), none) }
  [honk, throw] = outbursts(traffic, Pavement(), 0, 30) else panic("it's walled in")
  expect honk.incident == :honked(kind) and honk.ticks_still / 30 == 1
  expect throw.incident is :threw_cone(_) and throw.ticks_still / 30 == 3
}

test "a roadblock doesn't last just because its cones are nudged" {
  var traffic = lone(:car, 60.0), road = Pavement()
  for cone in wall_at(100.0) { traffic.put_cone(cone, none) }
  for now in 0..30 * 30 {
    if now % 60 == 0 {
      nudge = Vector(0.0, if now % 120 == 0 { 1.0 } else { -1.0 })
      for cone in copy traffic.street.cones.on_road { traffic.put_cone(cone + nudge, cone) }
    }

    _ = traffic.advance(edit road, u32(now))
  }

  expect traffic.street.cones.on_truck > 6
}

// The player shifts every cone, this many ticks after the driver has first had to stop.
type Meddling { tick: u8, x: i8, y: i8 }

test "however cones are shuffled, nobody stands at them for over three seconds of green between throws" (
  kind: Kind,
  meddlings: List<Meddling>,
) {
  var traffic = lone(kind, 60.0), road = Pavement(), since_stop = 0, ticks_still = 0
  for y in 360..=472 by 16 { traffic.put_cone(Vector(100.0, F64(y)), none) }
  for now in 0..35 * 30 {
    incidents = traffic.advance(edit road, u32(now))
    own = traffic.street.vehicles[0]

    // From here on it might stop for the signal.
    if own.pose.along > -220.0 { break }
    if is_still(own) and signals.light(:west, u32(now)) is not (:red | :amber) { ticks_still += 1 }
    expect ticks_still <= 3 * 30 + 1
    if incidents.any(incident => incident is :threw_cone(_)) { ticks_still = 0 }

    if is_still(own) or since_stop > 0 { since_stop += 1 }
    meddling = meddlings.first_where(one => Int(one.tick) + 1 == since_stop) else continue
    for cone in copy traffic.street.cones.on_road {
      spot = cone + Vector(F64(meddling.x), F64(meddling.y)) / 4.0
      if traffic.street.refusal(spot, cone) is none { traffic.put_cone(spot, cone) }
    }
  }
}

// One car comes from the west in the outer lane, and has stopped at the red light by 19 seconds.
// Its light turns green at 28.
fn waiting_at_red(cones: [Vector]) -> Traffic {
  var traffic = lone(:car, 71.0), road = plan.road_before_work([])
  for now in 12 * 30..19 * 30 { _ = traffic.advance(edit road, u32(now)) }
  nose = traffic.street.vehicles[0].pose.body.point(25.0, 0.0)
  expect nose.distance_to(Vector(352.0, 431.0)) < 1.0
  for cone in cones { traffic.put_cone(cone, none) }

  traffic
}

test "cones in front of a waiting car stand through the red" {
  traffic = waiting_at_red(wall_at(372.0))
  [honk, throw] = outbursts(traffic, plan.road_before_work([]), 19, 60) else panic("it's walled in")
  expect honk.incident == :honked(:car) and honk.tick + 1 == 29 * 30
  expect throw.incident is :threw_cone(_) and throw.tick + 1 == 31 * 30
}

test "a driver who has room creeps round a cone on green, and leaves it standing" {
  var traffic = waiting_at_red([Vector(390.0, 431.0)]), road = plan.road_before_work([])
  for now in 19 * 30..40 * 30 { expect traffic.advance(edit road, u32(now)).is_empty() }
  expect traffic.drivers.is_empty() and traffic.street.cones.on_road == [Vector(390.0, 431.0)]
}

test "a driver who's walled in beyond the intersection throws a cone whatever the light" {
  traffic = waiting_at_red(wall_at(700.0))
  [honk, throw] = outbursts(traffic, plan.road_before_work([]), 19, 60) else panic("it's walled in")
  expect honk.incident == :honked(:car) and honk.ticks_still == 30
  expect throw.incident is :threw_cone(_) and throw.ticks_still == 90
  expect signals.light(:west, u32(throw.tick)) is :amber | :red
}

test "wherever a driver is walled in, only time on green or past the stop line runs their patience out" (
  kind: Kind,
  arm: Arm,
  wall: i8,
  start: u8,
) {
  var traffic = lone(kind, 60.0, arm: arm), road = Pavement(), counted = 0
  for offset in 0..=112 by 16 {
    traffic.put_cone(arm.point(roads.signal_line + F64(wall), F64(offset)), none)
  }

  for now in 6 * u32(start)..6 * u32(start) + 60 * 30 {
    incidents = traffic.advance(edit road, now)
    own = traffic.street.vehicles[0]
    nose = (own.pose.body.point(kind.length / 2.0, 0.0) - roads.center).dot(arm.heading)
    counts = is_still(own)
      and (nose > roads.signal_line + 1.0 or signals.light(arm, now) is not (:red | :amber))
    if counts { counted += 1 }
    if counted == 90 {
      expect incidents is [:threw_cone(_)]
      return
    }

    expect traffic.is_honking(0, now) == (counts and counted >= 30)
    expect if counts and counted == 30 {
      incidents == [:honked(kind)]
    } else {
      incidents.is_empty()
    }
  }

  panic("it never threw a cone")
}
