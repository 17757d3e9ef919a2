import ./roads { Arm }
import ./vector { Vector }

test "the plan itself scores 100, and the old markings on the other arms count for nothing" {
  wanted = Plan([Arm.west])
  expect survey(wanted.finished, wanted) == Score { coverage: 100, resemblance: 100 }
  expect survey(plan.road_before_work([Arm.west]), wanted) == Score {}
}

test "three markings of twelve are a quarter, but not in the wrong color" {
  wanted = Plan([Arm.west])
  var right = Pavement(), wrong = Pavement()
  for point in wanted.markings[1..4].flat_map(marking => marking.points) {
    right.coat(plan.cell_of(point), :white, 0)
    wrong.coat(plan.cell_of(point), :red, 0)
  }

  expect survey(right, wanted) == Score { coverage: 25, resemblance: 25 }
  expect survey(wrong, wanted) == Score {}
}

test "as much stray paint as planned leaves a third of the score" {
  wanted = Plan([Arm.west])
  var road = copy wanted.finished
  for i in 0..wanted.markings.sum(marking => marking.points.size) {
    road.coat(plan.cell_of(Vector(F64(440 + i % 200), F64(260 + i / 200))), :green, 0)
  }

  expect survey(road, wanted) == Score { coverage: 100, resemblance: 33 }
}

expect [90, 89, 78, 77, 65, 64, 45, 44].map(n => grade_for(n).letter).join("") == "ABBCCDDF"
