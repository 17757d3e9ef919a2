import ./roads { Arm, Route }
import ./vehicle { Pose }

const left_arrow = 3

test "on an empty road the painters reproduce the plan exactly, and then leave the road" {
  whole = plan.Plan(Arm.all)
  var crew = Crew(whole.markings.size), road = Pavement(), now: u32 = 0
  for i, marking in whole.markings { crew.send(crew.best_for(marking.bounds.middle()), i) }
  while not crew.orders.is_empty() or crew.has_wet_paint(now) {
    crew.advance(whole.markings, [], edit road, now)
    now += 1
  }

  for i, layer in whole.finished.layers {
    expect road.layers[i].tiles.size == layer.tiles.size
    expect layer.tiles.all((at, tile) => road.layers[i].tiles.get(at)?.depths == tile.depths)
  }

  expect crew.painters.all(one => one.activity == :resting and not roads.is_on_road(one.position))
}

test "a marking is unpainted, ordered, wet and then dry" {
  markings = plan.Plan([Arm.west]).markings
  var crew = Crew(markings.size), road = Pavement()
  expect crew.status(left_arrow, 0) == :unpainted
  crew.send(:rosa, left_arrow)
  crew.send(:otis, left_arrow)
  expect crew.status(left_arrow, 0) == :ordered(:otis) and crew.queue_of(:rosa).is_empty()
  while not crew.orders.is_empty() { crew.advance(markings, [], edit road, 100) }
  expect crew.status(left_arrow, 110) == :wet(410) and crew.status(left_arrow, 520) == :dry
}

test "a marking that's called off halfway is still to paint, and its paint is wet" {
  markings = plan.Plan([Arm.west]).markings
  var crew = Crew(markings.size), road = Pavement()
  crew.send(:rosa, left_arrow)
  while not crew.has_wet_paint(0) { crew.advance(markings, [], edit road, 0) }
  crew.call_off(left_arrow)
  expect crew.status(left_arrow, 0) == :wet_in_part(420) and crew.has_wet_paint(0)
  expect crew.status(left_arrow, 420) == :unpainted
}

type Step = send(Name) | call_off | down_tools | wait(ticks: u8)

// The page outlines a marking unless it's unpainted or dry.
test "whatever the orders, a marking that nobody's sent to is outlined just while it has wet paint" (
  steps: List<Step>,
) {
  markings = plan.Plan([Arm.west]).markings
  var crew = Crew(markings.size), road = Pavement(), now: u32 = 0
  for step in steps {
    match step {
      :send(name) => crew.send(name, left_arrow)
      :call_off => crew.call_off(left_arrow)
      :down_tools => crew.down_tools()
      :wait(ticks) => for _ in 0..ticks {
        crew.advance(markings, [], edit road, now)
        now += 1
      }
    }

    white = road.layers[Int(pavement.Pigment.white)]
    is_wet = markings[left_arrow].points.any(point => white.is_wet(plan.cell_of(point), now))
    status = crew.status(left_arrow, now)
    expect status is :ordered(_) or is_wet == (status is not :unpainted | :dry)
    expect crew.has_wet_paint(now) == is_wet
  }
}

test "nobody paints under a bus, or walks through it" {
  markings = plan.Plan([Arm.west]).markings
  bus = Vehicle(0, :bus, Pose(:bus, Route { arm: :west }, -200.0, 28.0))
  var crew = Crew(markings.size), road = Pavement()
  crew.send(:rosa, left_arrow)
  for _ in 0..300 {
    crew.advance(markings, [bus], edit road, 0)
    expect bus.pose.body.gap_to(crew.painters[0].position) >= 6.0
  }

  expect road == Pavement()
}

test "a painter steps aside for a vehicle that's backing toward them" {
  var car = Vehicle(0, :car, Pose(:car, Route { arm: :west }, -300.0, 28.0))
  var worker = Painter { name: :rosa, position: car.pose.body.point(-45.0, 2.0) }
  expect not worker.dodge([car])
  car.pose = car.pose.backed(:car, [], 2)
  expect worker.dodge([car])
}
