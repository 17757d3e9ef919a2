// The tracks that vehicles print, and what later drivers make of them.
import ./crew { Crew }
import ./pavement { Pavement, Pigment }
import ./plan { Plan }
import ./roads { Arm }
import ./score
import ./traffic { journey, lone, wall_at, y_at }
import ./vector { Vector }
import ./vehicle { Kind }

fn totals(road: Pavement) -> List<Int> {
  road.layers.map(layer => layer.tiles.values().sum(tile => tile.depths.sum(depth => Int(depth))))
}

test "every kind of vehicle prints the color that it crossed, in line with its wheels and nowhere else" {
  (kind, tracks) = each(
    (Kind.bicycle, [(461, 463), (461, 463)]),
    (Kind.car, [(407, 411), (429, 433)]),
    (Kind.bus, [(403, 409), (431, 437)]),
  )
  color = each(Pigment.all)
  var traffic = lone(kind, if kind == :bicycle { 102.0 } else { 60.0 }), road = Pavement()
  for y in 250..520 { road.coat(plan.cell_of(Vector(100.0, F64(y))), color, 0) }
  _ = journey(edit traffic, edit road)
  for y in 250..520 {
    is_in_track = tracks.any(((from, to)) => from <= y < to)
    prints = List.filled_by(200, x => x).filter(x => {
      x != 100 and road.depth(plan.cell_of(Vector(F64(x), F64(y))), color) > 0
    })

    expect if is_in_track { prints == [144, 188] } else { prints.is_empty() }
  }

  expect totals(road).count(total => total > 0) == 1
}

test "a bus that fights its way through cones and wet paint leaves no more than there was" {
  var traffic = lone(:bus, 25.0), road = Pavement()
  for y in 360..470 { road.coat(plan.cell_of(Vector(200.0, F64(y))), :yellow, 0) }
  for cone in wall_at(250.0) { traffic.put_cone(cone, none) }
  _ = journey(edit traffic, edit road)
  expect traffic.street.cones.on_truck == 8
  [white, yellow, green, red] = totals(road) else panic("there are four colors")
  expect (white, green, red) == (0, 0, 0)

  // Its two tracks are 6 cells wide, and it can only have carried off paint from those.
  expect (110 - 12) * 240 < yellow < 110 * 240
}

test "a later driver follows the tracks that an earlier one printed" {
  var road = Pavement()
  for x in 100..150 {
    for y in 360..470 { road.coat(plan.cell_of(Vector(F64(x), F64(y))), :white, 0) }
  }

  var first = lone(:car, 60.0), second = lone(:car, 48.0)
  expect y_at(journey(edit first, edit road), 400.0) == 420.0
  expect y_at(journey(edit second, edit road), 400.0).is_near(420.0, 1.0)
}

test "once the tracks that led a car astray are scrubbed, the next drives as if they never were" {
  wanted = Plan([Arm.west])
  var clean = copy wanted.finished, road = copy wanted.finished

  // These are a car's, and veer from the outer lane toward the inner one.
  for x in 0..240 {
    for across in [-13, -12, -11, -10, 9, 10, 11, 12] {
      cell = plan.cell_of(Vector(F64(x), F64(431 - x / 6 + across)))
      if road.depth(cell, :white) == 0 { road.layers[Int(Pigment.white)].set_depth(cell, 20) }
    }
  }

  var first = lone(:car, 71.0), misled = lone(:car, 71.0), next = lone(:car, 71.0)
  usual = journey(edit first, edit clean)
  expect y_at(usual, 240.0).is_near(431.0, 1.0)
    and y_at(journey(edit misled, edit road), 240.0) < 408.0

  var painters = Crew(wanted.markings.size)
  for square, _ in score.gains(road, wanted) { painters.send_to_scrub(:rosa, square) }
  while not painters.orders.is_empty() { painters.advance(wanted, [], edit road, 0) }
  expect journey(edit next, edit road) == usual
}
