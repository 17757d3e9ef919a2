// Helpers for tests of the traffic, in any file. They're here because some of them set its private
// fields. No build includes them.

// Adds a vehicle with its driver. Unless told otherwise, it comes from the west at its top speed,
// and keeps to its offset.
pub fn join(
  edit traffic: Traffic,
  kind: Kind,
  along: F64,
  offset: F64,
  route: Route = Route { arm: :west },
  aim: F64? = none,
  speed: F64? = none,
  wants_to_turn: Bool = false,
) {
  id = traffic.arrivals
  course = Course { steering: Steering { aim: aim else offset } }
  mind = Driver { vehicle_id: id, course, speed: speed else kind.top_speed, wants_to_turn }
  expect traffic.street.admit(Vehicle(id, kind, Pose(kind, route, along, offset)))
  traffic.drivers.push(mind)
  traffic.arrivals += 1
}

// A street with just one vehicle, which is about to come onto the map.
pub fn lone(kind: Kind, offset: F64, wants_to_turn: Bool = false, arm: Arm = :west) -> Traffic {
  var traffic = Traffic(0, 1)
  (route, along) = (Route { arm }, -arm.length() - 60.0)
  join(edit traffic, kind, along, offset, route: route, speed: 3.0, wants_to_turn: wants_to_turn)
  traffic
}

pub fn with_just(take street: Street, take drivers: List<Driver>) -> Traffic {
  Traffic { ..Traffic(0, 1), street, arrivals: drivers.size, drivers }
}

// Four cones that close the eastbound lanes.
pub fn wall_at(x: F64) -> List<Vector> { [372.0, 400.0, 428.0, 456.0].map(y => Vector(x, y)) }

// Runs until the vehicle has left, and returns each place that it was in.
pub fn journey(edit traffic: Traffic, edit road: Pavement) -> List<Vector> {
  var places = List<Vector>(), is_in_view = false
  while traffic.street.vehicles.first() is some(own) {
    places.push(own.pose.body.center)
    is_in_view = own.pose.body.corners().any(grid.is_on_map)
    expect places.size < 60 * 30
    _ = traffic.advance(edit road, u32(places.size))
  }

  // Nobody vanishes while they can be seen.
  expect not is_in_view
  places
}

pub fn y_at(places: [Vector], x: F64) -> F64 {
  (places.first_where(place => place.x >= x) else panic("it never got there")).y
}

// Whether the vehicle stood where it was through the last tick, apart from rounding.
pub fn is_still(own: Vehicle) -> Bool { own.last_body.stride_to(own.pose.body) < 0.001 }

pub fn are_all_apart(traffic: Traffic) -> Bool {
  for i, own in traffic.street.vehicles {
    if traffic.street.vehicles[..i].any(other => own.pose.body.overlaps(other.pose.body)) {
      return false
    }
  }

  true
}

pub fn count_gone(traffic: Traffic) -> Int { traffic.arrivals - traffic.drivers.size }

// Stops the arrivals and leaves the cones alone. Everyone has to drive off the map, keeping apart.
pub fn expect_to_empty(take traffic: Traffic, take road: Pavement, from: u32) {
  traffic.per_minute = 0
  for now in from..from + 180 * 30 {
    in_view = traffic.street.vehicles.filter_map(own => {
      if own.pose.body.corners().any(grid.is_on_map) { own.id } else { none }
    })

    _ = traffic.advance(edit road, now)
    expect are_all_apart(traffic)
    expect in_view.all(id => traffic.street.vehicles.any(own => own.id == id))
    if traffic.drivers.is_empty() { return }
  }

  panic("someone is stuck")
}
