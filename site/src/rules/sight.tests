import ./bands { add_band }
import ./plan

const eastward = Route { arm: :west }

fn middles(lanes: [Lane]) -> List<F64> { lanes.map(lane => lane.middle) }

test "a finished arm has two lanes all the way in, which its arrows don't disturb" {
  road = plan.road_before_work([])
  for along in -600..-250 by 7 {
    // Between two dashes, the center line alone marks the inner lane, which puts it at 25.5.
    found = middles(lanes_ahead(road, eastward, F64(along)))
    expect found == [25.25, 71.0] or found == [25.5, 71.0]
  }
}

test "bare asphalt has no lanes or arrows, whatever the plan says" {
  road = plan.road_before_work([Arm.west])
  expect lanes_ahead(road, eastward, -400.0).is_empty()
  expect bike_lanes_ahead(road, eastward, -300.0).is_empty()
  expect arrow_at(road, :west, 25.0) == :straight
}

test "a pair of tire tracks is taken for a lane, and a broad smear isn't" {
  var road = Pavement()
  add_band(edit road, :red, 80, 92)
  expect lanes_ahead(road, eastward, -400.0).is_empty()
  add_band(edit road, :yellow, 35, 39)
  add_band(edit road, :yellow, 57, 61)
  expect middles(lanes_ahead(road, eastward, -400.0)) == [14.0, 48.0, 82.0]
}

test "a cyclist follows green, wherever it is" {
  var road = Pavement()
  add_band(edit road, :green, 60, 64)
  add_band(edit road, :white, 90, 94)
  expect middles(bike_lanes_ahead(road, eastward, -400.0)) == [62.0]
}

test "arrows are read on every arm, until they're smeared" {
  var road = plan.road_before_work([])
  for arm in Arm.all {
    expect arrow_at(road, arm, 20.0) == :left and arrow_at(road, arm, 75.0) == :right
  }

  add_band(edit road, :white, 15, 35)
  expect arrow_at(road, :west, 25.0) == :straight
}
