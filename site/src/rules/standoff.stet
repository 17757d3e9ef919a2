// When drivers are all waiting for each other, one of them backs out of another's way. Here a
// driver and their vehicle are known by their index.
import ./body { Body }
import ./driver { Driver }
import ./vehicle { Pose, Vehicle }

// A driver looks for a standoff once they've waited this many ticks for the same vehicle.
const settles_after = 3

// Each time that a driver has already given way counts as this many moves more. So if one retreat
// doesn't end a standoff, the others get their turn.
const steps_per_retreat = 40

// After this many, a driver's trail may be what's wrong, so they'd rather back in a straight line.
const retreats_by_trail = 3

// The driver at `index` backs up by this many moves, and then lets the one at `for_index` go first.
data Retreat { index: Int, for_index: Int, trail: List<Pose>, steps: Int }

// The road that this driver stays off, since those that they've made way for are about to use it.
pub fn road_left_to_others(
  index: Int,
  drivers: [Driver],
  vehicles: [Vehicle],
) -> List<(Int, Body)> {
  var left = List<(Int, Body)>()
  for id in drivers[index].gives_way_to {
    other = vehicles.find_where(one => one.id == id) else continue
    way = drivers[other].way(vehicles[other])
    if not is_in(way, vehicles[index].pose.body) { left += way.map(place => (id, place)) }
  }

  left
}

fn is_in(way: [Body], body: Body) -> Bool { way.any(place => place.overlaps(body)) }

pub fn settle_all(edit drivers: [Driver], vehicles: [Vehicle]) {
  // This only changes who's to back up, and who gives way to whom.
  claim every index, mind in drivers {
    was = (old drivers)[index]
    identical(
      (mind.vehicle_id, mind.course, mind.speed, mind.lost_to_cones),
      (was.vehicle_id, was.course, was.speed, was.lost_to_cones),
    )
  }

  for index in 0..drivers.size {
    if drivers[index].waited < settles_after { continue }
    found = way_out(index, drivers, vehicles) else continue
    drivers[found.index].give_way_to(vehicles[found.for_index].id, found.trail, found.steps)
    drivers[found.for_index].go_before(vehicles[found.index].id)
  }
}

// The least trouble that could end the standoff, if this driver is in one.
fn way_out(index: Int, drivers: [Driver], vehicles: [Vehicle]) -> Retreat? {
  waits = try waits_from(index, drivers, vehicles)
  retreats = waits.filter_map(((waiter, blocker)) => retreat(waiter, blocker, drivers, vehicles))
  try retreats.min_by(one => one.steps + steps_per_retreat * drivers[one.index].retreats)
}

// What would end one driver's wait for another.
fn retreat(waiter: Int, blocker: Int, drivers: [Driver], vehicles: [Vehicle]) -> Retreat? {
  way = drivers[waiter].way(vehicles[waiter])

  // Drivers back along their trail, unless that's blocked. With no trail they back in a straight
  // line, which slides past anything that's only touching their side.
  var trails = [drivers[blocker].trail, []]
  if drivers[blocker].retreats >= retreats_by_trail { trails.reverse() }
  for trail in trails {
    steps = steps_out_of(way, vehicles[blocker], trail, vehicles[waiter].pose.body) else continue
    return Retreat { index: blocker, for_index: waiter, trail, steps }
  }

  // Someone who has backed up to a vehicle that can't make way goes forward again.
  if not drivers[waiter].is_backing() { return none }
  Retreat { index: waiter, for_index: blocker, trail: drivers[waiter].trail, steps: 0 }
}

// Who's waiting for whom, if that chain comes back round to this driver. Someone who's at their
// signal counts as waiting for any driver who's past one, since cross traffic has to clear first.
fn waits_from(index: Int, drivers: [Driver], vehicles: [Vehicle]) -> List<(Int, Int)>? {
  var waits = List<(Int, Int)>(), waiter = index
  for _ in drivers {
    match try drivers[waiter].held_by {
      :vehicle(id) => {
        blocker = try vehicles.find_where(other => other.id == id)
        waits.push((waiter, blocker))
        if blocker == index { return waits }
        waiter = blocker
      }
      :signal if driver.has_passed_signal(vehicles[index]) => return waits
      else => return none
    }
  }

  none
}

// How many moves back take a vehicle out of someone's way. It's none if it would back into them.
fn steps_out_of(way: [Body], own: Vehicle, trail: [Pose], other: Body) -> Int? {
  var steps = 0, place = own.pose.body
  while is_in(way, place) {
    steps += 1
    place = own.pose.backed(own.kind, trail, steps).body
    if place.overlaps(other) { return none }
  }

  steps
}
