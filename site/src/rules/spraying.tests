// First coats and touch-ups that are called off or handed over, in the course of a shift.
import ./painter { Name }
import ./shift { Shift, play_until }

const bus_stop = 11

// How many of the bus stop's points have been sprayed since this tick.
fn sprayed_since(shift: Shift, tick: u32) -> Int {
  red = shift.road.layers[Int(pavement.Pigment.red)]
  last_wet = tick + pavement.drying_time - 1
  shift.plan.markings[bus_stop].points.count(point => red.is_wet(plan.cell_of(point), last_wet))
}

// Sends a painter to the bus stop until they've sprayed this many points or finished. Returns how
// many that was, and for how many ticks they were spraying.
fn spray_bus_stop(edit shift: Shift, name: Name, most: Int = 1936) -> (Int, Int) {
  start = shift.now
  var spraying = 0
  shift.send(name, bus_stop)
  while not shift.crew.orders.is_empty() and sprayed_since(shift, start) < most {
    _ = shift.advance()
    if shift.crew.painters[Int(name)].activity == :spraying { spraying += 1 }
  }

  (sprayed_since(shift, start), spraying)
}

test "after a touch-up is called off, the next one goes over the whole marking" {
  var shift = Shift(:sunday, 1)
  expect shift.plan.markings[bus_stop].points.size == 1936
  shift.send(:rosa, bus_stop)
  play_until(edit shift, later => later.ticks_left() <= 200 * 30)
  expect shift.status(bus_stop) == :dry
  start = shift.now
  shift.send(:rosa, bus_stop)
  play_until(edit shift, later => later.ticks_left() <= 195 * 30)
  shift.call_off(:paint(bus_stop))
  expect 968 < sprayed_since(shift, start) < 1936

  play_until(edit shift, later => later.ticks_left() <= 150 * 30)
  (points, spraying) = spray_bus_stop(edit shift, :rosa)
  expect points == 1936 and 120 <= spraying <= 135
}

test "a first coat that's called off goes on from where it stopped, as does one that's handed over" {
  var shift = Shift(:sunday, 1)
  (most, _) = spray_bus_stop(edit shift, :rosa, most: 1936 * 4 / 5)
  shift.call_off(:paint(bus_stop))
  for _ in 0..40 * 30 { _ = shift.advance() }
  expect shift.status(bus_stop) == :unpainted
  (rest, spraying) = spray_bus_stop(edit shift, :rosa)
  expect most + rest == 1936 and 24 <= spraying <= 30 and shift.painted_count() == 1

  play_until(edit shift, later => later.status(bus_stop) == :dry)
  (half, _) = spray_bus_stop(edit shift, :rosa, most: 968)
  (other_half, _) = spray_bus_stop(edit shift, :otis)
  expect half < 984 and half + other_half == 1936 and shift.crew.orders.is_empty()
}
