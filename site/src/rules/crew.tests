import ./helpers { cell, loads }
import ./pavement { Pigment }
import ./roads { Arm, Route }
import ./vehicle { Pose }

const left_arrow = 3

test "on an empty road the painters reproduce the plan exactly, and then leave the road" {
  whole = plan.Plan(Arm.all)
  var crew = Crew(whole.markings.size), road = Pavement(), now: u32 = 0
  for i, marking in whole.markings { crew.send(crew.best_for(marking.bounds.middle()), i) }
  while not crew.orders.is_empty() or crew.has_wet_paint(now) {
    crew.advance(whole, [], edit road, now)
    now += 1
  }

  for i, layer in whole.finished.layers {
    expect road.layers[i].tiles.size == layer.tiles.size
    expect layer.tiles.all((at, tile) => road.layers[i].tiles.get(at)?.depths == tile.depths)
  }

  expect crew.painters.all(one => one.activity == :resting and not roads.is_on_road(one.position))
}

test "a marking is unpainted, ordered, wet and then dry" {
  west = Plan([Arm.west])
  var crew = Crew(west.markings.size), road = Pavement()
  expect crew.status(left_arrow, 0) == :unpainted
  crew.send(:rosa, left_arrow)
  crew.send(:otis, left_arrow)
  expect crew.status(left_arrow, 0) == :ordered(:otis) and crew.queue_of(:rosa).is_empty()
  while not crew.orders.is_empty() { crew.advance(west, [], edit road, 100) }
  expect crew.status(left_arrow, 110) == :wet(410) and crew.status(left_arrow, 520) == :dry
}

test "a marking that's called off halfway is still to paint, and its paint is wet" {
  west = Plan([Arm.west])
  var crew = Crew(west.markings.size), road = Pavement()
  crew.send(:rosa, left_arrow)
  while not crew.has_wet_paint(0) { crew.advance(west, [], edit road, 0) }
  crew.call_off(:paint(left_arrow))
  expect crew.status(left_arrow, 0) == :wet_in_part(420) and crew.has_wet_paint(0)
  expect crew.status(left_arrow, 420) == :unpainted
}

type Step = send(Name) | call_off | down_tools | wait(ticks: u8)

// The page outlines a marking unless it's unpainted or dry.
test "whatever the orders, a marking that nobody's sent to is outlined just while it has wet paint" (
  steps: List<Step>,
) {
  west = Plan([Arm.west])
  var crew = Crew(west.markings.size), road = Pavement(), now: u32 = 0
  for step in steps {
    match step {
      :send(name) => crew.send(name, left_arrow)
      :call_off => crew.call_off(:paint(left_arrow))
      :down_tools => crew.down_tools()
      :wait(ticks) => for _ in 0..ticks {
        crew.advance(west, [], edit road, now)
        now += 1
      }
    }

    white = road.layers[Int(pavement.Pigment.white)]
    is_wet = west.markings[left_arrow].points.any(point => white.is_wet(plan.cell_of(point), now))
    status = crew.status(left_arrow, now)
    expect status is :ordered(_) or is_wet == (status is not :unpainted | :dry)
    expect crew.has_wet_paint(now) == is_wet
  }
}

test "whatever the orders, a touch-up that's left to finish has sprayed all of its marking" (
  marking: u8,
  steps: List<Step>,
) {
  west = Plan([Arm.west])
  index = Int(marking) % west.markings.size
  Marking { points, pattern, .. } = west.markings[index]
  var crew = Crew(west.markings.size), road = Pavement(), now: u32 = 0, ordered_at: u32 = 0
  crew.send(:rosa, index)
  while not crew.orders.is_empty() { crew.advance(west, [], edit road, now) }
  now += 1

  var all_steps = copy steps
  all_steps.extend([:send(:otis), :wait(255), :wait(255)])
  for step in all_steps {
    match step {
      :send(name) => {
        if crew.orders.is_empty() { ordered_at = now }
        crew.send(name, index)
      }
      :call_off => crew.call_off(:paint(index))
      :down_tools => crew.down_tools()
      :wait(ticks) => for _ in 0..ticks {
        if crew.orders.is_empty() { break }
        crew.advance(west, [], edit road, now)
        now += 1
        if crew.orders.is_empty() {
          layer = road.layers[Int(pattern.pigment)]
          last_wet = ordered_at + pavement.drying_time - 1
          expect points.all(point => layer.is_wet(plan.cell_of(point), last_wet))
        }
      }
    }
  }

  expect crew.orders.is_empty()
}

test "nobody paints under a bus, or walks through it" {
  west = Plan([Arm.west])
  bus = Vehicle(0, :bus, Pose(:bus, Route { arm: :west }, -200.0, 28.0))
  var crew = Crew(west.markings.size), road = Pavement()
  crew.send(:rosa, left_arrow)
  for _ in 0..300 {
    crew.advance(west, [bus], edit road, 0)
    expect bus.pose.body.gap_to(crew.painters[0].position) >= 6.0
  }

  expect road == Pavement()
}

test "a painter steps aside for a vehicle that's backing toward them" {
  var car = Vehicle(0, :car, Pose(:car, Route { arm: :west }, -300.0, 28.0))
  var worker = Painter { name: :rosa, position: car.pose.body.point(-45.0, 2.0) }
  expect not worker.dodge([car])
  car.pose = car.pose.backed(:car, [], 2)
  expect worker.dodge([car])
}

const by_the_crosswalk = Square { x: 360, y: 420 }

// A bicycle's track, which runs on into the next square.
fn add_green_track(edit road: Pavement, y: Int) {
  for x in 360..480 { road.layers[Int(Pigment.green)].set_depth(cell(x, y), 20) }
}

test "a green track goes from under a fresh coat, which stays as thick and dries as soon" {
  west = Plan([Arm.west])
  var crew = Crew(west.markings.size), road = Pavement(), now: u32 = 0
  for y in [461, 462] { add_green_track(edit road, y) }
  for point in west.markings[7].points { road.coat(plan.cell_of(point), :white, 0) }
  expect road.color_at(cell(390, 462)) == :white and road.color_at(cell(366, 462)) == :green

  white = copy road.layers[Int(Pigment.white)]
  crew.send_to_scrub(:rosa, by_the_crosswalk)
  while not crew.orders.is_empty() {
    crew.advance(west, [], edit road, now)
    now += 1
  }

  for x in 360..480 {
    for y in [461, 462] {
      expect road.depth(cell(x, y), :green) == if x < 420 { 0 } else { 20 }
    }
  }

  expect road.layers[Int(Pigment.white)] == white and white.is_wet(cell(390, 462), now)
  expect not crew.has_wet_paint(now)
    and loads(crew.water) == (11, 0, 1)
    and crew.squares_scrubbed == 1
}

test "a square takes four seconds once its painter is there, which is when its load is used" {
  west = Plan([Arm.west])
  var crew = Crew(west.markings.size), road = Pavement(), ticks = 0
  name = each(Name.all)
  crew.send_to_scrub(name, each(by_the_crosswalk, Square { x: 0, y: 240 }))
  while crew.painters[Int(name)].activity != :scrubbing {
    expect loads(crew.water) == (11, 1, 0)
    crew.advance(west, [], edit road, 0)
  }

  while not crew.orders.is_empty() {
    expect loads(crew.water) == (11, 0, 1)
    crew.advance(west, [], edit road, 0)
    ticks += 1
  }

  expect 119 <= ticks <= 130
}

test "a track that's printed behind the painter stays, until the square is ordered again" {
  west = Plan([Arm.west])
  var crew = Crew(west.markings.size), road = Pavement()
  crew.send_to_scrub(:rosa, by_the_crosswalk)
  while crew.orders[0].strokes < 60 { crew.advance(west, [], edit road, 0) }
  for y in [425, 465] { add_green_track(edit road, y) }
  while not crew.orders.is_empty() { crew.advance(west, [], edit road, 0) }
  expect [425, 465].map(y => road.depth(cell(400, y), :green)) == [20, 0]

  crew.send_to_scrub(:otis, by_the_crosswalk)
  while not crew.orders.is_empty() { crew.advance(west, [], edit road, 0) }
  expect road.depth(cell(400, 425), :green) == 0
  expect loads(crew.water) == (10, 0, 2) and crew.squares_scrubbed == 2
}

test "nobody scrubs under a bus or walks through it, and the work goes on once it has left" {
  west = Plan([Arm.west])
  bus = Vehicle(0, :bus, Pose(:bus, Route { arm: :west }, -116.0, 102.0))
  var crew = Crew(west.markings.size), road = Pavement()
  for y in [425, 462] { add_green_track(edit road, y) }

  // The bus stands on the lower half of the square, and Rosa comes from above.
  crew.painters[0].position = Vector(340.0, 400.0)
  crew.send_to_scrub(:rosa, by_the_crosswalk)
  for _ in 0..300 {
    crew.advance(west, [bus], edit road, 0)
    expect bus.pose.body.gap_to(crew.painters[0].position) >= 6.0
  }

  for x in 360..420 {
    expect [425, 462].map(y => road.depth(cell(x, y), :green)) == [0, 20]
  }

  for _ in 0..120 { crew.advance(west, [], edit road, 0) }
  expect crew.squares_scrubbed == 1 and road.depth(cell(400, 462), :green) == 0
}

test "squares and markings share a queue, and count alike toward being busy" {
  west = Plan([Arm.west])
  var crew = Crew(west.markings.size), road = Pavement()
  crew.send_to_scrub(:rosa, by_the_crosswalk)
  expect crew.best_for(crew.painters[0].position) == :otis
  crew.send(:rosa, left_arrow)
  crew.send_to_scrub(:rosa, Square { x: 0, y: 240 })
  for finished in 0..3 {
    jobs: List<Job> = [
      :scrub(by_the_crosswalk),
      :paint(left_arrow),
      :scrub(Square { x: 0, y: 240 }),
    ]
    expect crew.queue_of(:rosa) == jobs[finished..]
    while crew.orders.size == 3 - finished { crew.advance(west, [], edit road, 0) }
  }

  expect crew.squares_scrubbed == 2 and crew.status(left_arrow, 0) is :wet(_)
}
