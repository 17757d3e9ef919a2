import ./roads { Arm }
import ./vector { Vector }

test "the plan itself scores 100, and the old markings on the other arms count for nothing" {
  wanted = Plan([Arm.west])
  expect survey(wanted.finished, wanted) == Score { coverage: 100, resemblance: 100 }
  expect survey(plan.road_before_work([Arm.west]), wanted) == Score {}
}

test "three markings of twelve are a quarter, but not in the wrong color" {
  wanted = Plan([Arm.west])
  var right = Pavement(), wrong = Pavement()
  for point in wanted.markings[1..4].flat_map(marking => marking.points) {
    right.coat(plan.cell_of(point), :white, 0)
    wrong.coat(plan.cell_of(point), :red, 0)
  }

  expect survey(right, wanted) == Score { coverage: 25, resemblance: 25 }
  expect survey(wrong, wanted) == Score {}
}

test "as much stray paint as planned leaves a third of the score" {
  wanted = Plan([Arm.west])
  var road = copy wanted.finished
  for i in 0..wanted.markings.sum(marking => marking.points.size) {
    road.coat(plan.cell_of(Vector(F64(440 + i % 200), F64(260 + i / 200))), :green, 0)
  }

  expect survey(road, wanted) == Score { coverage: 100, resemblance: 33 }
}

expect [90, 89, 78, 77, 65, 64, 45, 44].map(n => grade_for(n).letter).join("") == "ABBCCDDF"

// Lays a thick track on the first rows of a square.
fn add_track(edit road: Pavement, color: Pigment, x: Int, y: Int, rows: Int) {
  for i in 0..60 * rows {
    road.coat(plan.cell_of(Vector(F64(x + i % 60), F64(y + i / 60))), color, 0)
  }
}

test "a square's gain is what the score would rise by without its tracks, in any color" {
  wanted = Plan([Arm.west])
  var road = copy wanted.finished
  expect gains(road, wanted).size == 0
  add_track(edit road, :green, 480, 300, 50)
  add_track(edit road, :red, 480, 300, 10)
  add_track(edit road, :white, 540, 300, 20)

  // The plan has 15,268 cells. With 4,800 stray it scores 61.40, with 1,200 it would score 86.42,
  // and with 3,600 it would score 67.95.
  expect survey(road, wanted).resemblance == 61
  expect gains(road, wanted)
      .map((square, points) => (square.x, square.y, points.to_fixed(2)))
      .sorted()
    == [(480, 300, "25.02"), (540, 300, "6.56")]
}

test "a square with the faintest track is listed, even while there's nothing to gain" {
  wanted = Plan([Arm.west])
  var road = plan.road_before_work([Arm.west])
  road.layers[Int(Pigment.red)].set_depth(plan.cell_of(Vector(1079.0, 362.0)), 1)
  points = gains(road, wanted)
  expect points.size == 1 and points.get(Square { x: 1020, y: 360 }) == 0.0
}
