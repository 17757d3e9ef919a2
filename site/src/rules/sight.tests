import ./helpers { add_band }
import ./pavement { Pigment }
import ./plan
import ./vector { Vector }

const eastward = Route { arm: :west }

fn middles(lanes: [Lane]) -> List<F64> { lanes.map(lane => lane.middle) }

test "a finished arm has two lanes all the way in, which its arrows don't disturb" {
  road = plan.road_before_work([])
  for along in -600..-250 by 7 {
    // Between two dashes, the center line alone marks the inner lane, which puts it at 25.5.
    found = middles(lanes_ahead(road, eastward, F64(along)))
    expect found == [25.25, 71.0] or found == [25.5, 71.0]
  }
}

test "on the way out, a driver sees the lanes of the arm that they've turned into" {
  (turn, exit) = each((Turn.left, Arm.north), (Turn.straight, Arm.east), (Turn.right, Arm.south))
  painted = each(Arm.all)
  var road = Pavement()
  add_band(edit road, :white, -50, -46, painted)
  found = middles(lanes_ahead(road, Route { arm: :west, turn }, 200.0))
  expect if painted == exit { found == [25.0, 71.0] } else { found.is_empty() }
}

test "bare asphalt has no lanes or arrows, whatever the plan says" {
  road = plan.road_before_work([Arm.west])
  expect lanes_ahead(road, eastward, -400.0).is_empty()
  expect bike_lanes_ahead(road, eastward, -300.0).is_empty()
  expect arrow_at(road, :west, 25.0) == :straight
}

test "a pair of tire tracks is taken for a lane, and a broad smear isn't" {
  var road = Pavement()
  add_band(edit road, :red, 80, 92)
  expect lanes_ahead(road, eastward, -400.0).is_empty()
  add_band(edit road, :yellow, 35, 39)
  add_band(edit road, :yellow, 57, 61)
  expect middles(lanes_ahead(road, eastward, -400.0)) == [14.0, 48.0, 82.0]
}

fn middles_by(bands: [(Int, Int)]) -> List<F64> {
  var road = Pavement()
  for (from, to) in bands { add_band(edit road, :white, from, to) }
  middles(lanes_ahead(road, eastward, -400.0))
}

test "a line is up to 7 pixels wide" {
  expect middles_by([(50, 57)]) == [30.5, 76.5]
  expect middles_by([(50, 58)]).is_empty()
}

test "two lines make one lane if they're from 19 to 56 pixels apart" {
  expect middles_by([(9, 11), (27, 29)]) == [51.0]
  expect middles_by([(9, 11), (28, 30)]) == [19.5, 52.0]
  expect middles_by([(9, 11), (65, 67)]) == [38.0, 89.0]
  expect middles_by([(9, 11), (66, 68)]) == [33.0, 44.0, 90.0]
}

// Whether a driver at x = 140 takes two specks of paint for a line.
fn sees_line_through(near: Vector, far: Vector) -> Bool {
  var road = Pavement()
  for speck in [near, far] { road.coat(plan.cell_of(speck), :white, 0) }
  not lanes_ahead(road, eastward, -400.0).is_empty()
}

test "a driver goes by paint that runs along the road, from 20 to 52 pixels ahead" {
  x = F64(each(130..200))
  is_seen = sees_line_through(Vector(x, 400.0), Vector(x + 8.0, 405.0))
  expect is_seen == [160.0, 168.0, 176.0, 184.0].has(x)
  expect not sees_line_through(Vector(x, 400.0), Vector(x + 8.0, 406.0))
}

test "a cyclist follows green, wherever it is" {
  var road = Pavement()
  add_band(edit road, :green, 60, 64)
  add_band(edit road, :white, 90, 94)
  expect middles(bike_lanes_ahead(road, eastward, -400.0)) == [62.0]
}

test "arrows are read on every arm, until they're smeared" {
  var road = plan.road_before_work([])
  for arm in Arm.all {
    expect arrow_at(road, arm, 20.0) == :left and arrow_at(road, arm, 75.0) == :right
  }

  add_band(edit road, :white, 15, 35)
  expect arrow_at(road, :west, 25.0) == :straight
}

test "an arrow can't be read with a part blotted out, or with a gap filled in" {
  // These are its tail, its head, its branch and that branch's tip, and then the two gaps.
  (color, ahead, aside) = each(
    (Pigment.red, 6, -6),
    (Pigment.red, 40, -6),
    (Pigment.red, 16, 1),
    (Pigment.red, 16, 9),
    (Pigment.white, 6, 1),
    (Pigment.white, 28, 1),
  )
  var road = plan.road_before_work([])
  expect arrow_at(road, :west, 72.0) == :right
  for along in ahead - 2..=ahead + 2 {
    for offset in aside - 3..=aside + 3 {
      spot = Arm.west.point(stencil.arrow_tail + F64(along), F64(72 + offset))
      road.coat(plan.cell_of(spot), color, 0)
    }
  }

  expect arrow_at(road, :west, 72.0) == :straight
}
