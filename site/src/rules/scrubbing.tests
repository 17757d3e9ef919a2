// Single strokes come first, and then squares that are scrubbed in the course of a shift.
import random { Rng }
import ./crew { Job }
import ./helpers { cell, loads }
import ./painter { Name }
import ./pavement { Pigment }
import ./roads { Arm, Route }
import ./score { Score }
import ./shift {
  Shift, end_after, has_no_orders, is_over, move_a_cone, play_until, resemblance,
  with_everything_ordered,
}
import ./vehicle { Pose }

test "the strokes cover each cell of a square once" {
  square = each(Square { x: 0, y: 0 }, Square { x: 420, y: 300 }, Square { x: 1020, y: 660 })
  cells = List.filled_by(stroke_count, i => i).flat_map(stroke => cells_in(square, stroke))
  covered = Set.of(cells)
  expect cells.size == 60 * 60
  for i in 0..60 * 60 {
    expect covered.has(cell(square.x + i % 60, square.y + i / 60))
  }
}

test "old markings and tracks in their own color are left, and tracks in any other color go" {
  wanted = Plan([Arm.west])
  var road = plan.road_before_work([Arm.west])

  // This is on the east center line.
  for pigment in Pigment.all { road.layers[Int(pigment)].set_depth(cell(930, 357), 90) }
  for stroke in 0..stroke_count { wipe(Square { x: 900, y: 300 }, stroke, wanted, edit road) }
  expect Pigment.all.map(pigment => road.depth(cell(930, 357), pigment)) == [0, 90, 0, 0]
  expect road.depth(cell(931, 357), :yellow) == 70
}

test "a painter in reach of a stroke waits while a vehicle is over even a corner of it" {
  car = Vehicle(0, :car, Pose(:car, Route { arm: :west }, -300.0, each(27.0, 28.0)))
  var worker = Painter { name: :rosa, position: Vector(211.0, 355.0) }

  // The stroke reaches down to y = 375, and the car's side is at 374 or 375.
  is_ready = get_ready(edit worker, Square { x: 180, y: 360 }, 15, [car])
  expect is_ready == (car.pose.offset == 28.0)
  expect worker.activity == if is_ready { :scrubbing } else { :giving_way }
}

// A careless Sunday with 2:30 on the clock, when its paint is dry and its tracks are all printed.
fn tracked_sunday() -> Shift {
  var shift = with_everything_ordered(:sunday, 1)
  play_until(edit shift, later => later.ticks_left() <= 150 * 30)
  shift
}

fn order_square(edit shift: Shift, x: Int, y: Int) {
  square = Square { x, y }
  shift.send_to_scrub(shift.crew.best_for(square.bounds().middle()), square)
}

fn is_half_scrubbed(shift: Shift) -> Bool { shift.crew.orders[0].strokes >= 60 }

// Each cell that has changed, with its color.
fn changes(was: Pavement, road: Pavement) -> List<(Int, Cell)> {
  var changed = List<(Int, Cell)>()
  for pigment, layer in road.layers {
    for tile, paint in layer.tiles {
      for index, depth in paint.depths {
        cell = Cell { tile, index }
        if depth != was.layers[pigment].depth(cell) { changed.push((pigment, cell)) }
      }
    }
  }

  changed
}

test "scrubbing a square gains what it was shown to, and changes no paint outside it" {
  set_time_limit(2m)
  var shift = tracked_sunday()
  expect score.survey(shift.road, shift.plan) == Score { coverage: 97, resemblance: 58 }
  gains = score.gains(shift.road, shift.plan)
  expect gains.size == 41
  for (x, y, points) in [(420, 360, "3.0"), (480, 360, "2.0"), (540, 420, "1.4")] {
    expect gains.get(Square { x, y }).map(gain => gain.to_fixed(1)) == points
  }

  was = copy shift.road
  order_square(edit shift, 420, 360)
  expect loads(shift.crew.water) == (11, 1, 0)
  play_until(edit shift, has_no_orders)
  expect loads(shift.crew.water) == (11, 0, 1)
  expect score.survey(shift.road, shift.plan) == Score { coverage: 97, resemblance: 61 }
  expect changes(was, shift.road)
    .all(((_, cell)) => 420 <= cell.x() < 480 and 360 <= cell.y() < 420)
  order_square(edit shift, 480, 360)
  play_until(edit shift, has_no_orders)
  expect resemblance(shift) == 64
}

test "twelve squares are shared out and done in time, and there's no water for a thirteenth" {
  set_time_limit(2m)
  var shift = tracked_sunday()
  for (x, y) in [
    (420, 360), (480, 360), (540, 420), (540, 240), (600, 420), (480, 300), (0, 240), (540, 300),
    (480, 420), (660, 420), (540, 120), (60, 240),
  ] {
    order_square(edit shift, x, y)
  }

  expect Name.all.map(name => shift.crew.queue_of(name).size) == [6, 6]
  expect order_square(edit shift, 540, 60) fails :out_of_water

  // Having nothing to scrub is the reason that comes first.
  expect order_square(edit shift, 900, 300) fails :nothing_to_scrub
  play_until(edit shift, is_over)
  expect score.survey(shift.road, shift.plan) == Score { coverage: 97, resemblance: 79 }
  expect shift.crew.squares_scrubbed == 12 and loads(shift.crew.water) == (0, 0, 12)
}

test "a square that's called off returns its load, unless the scrubbing has started" {
  set_time_limit(2m)
  var shift = tracked_sunday()
  square = Square { x: 420, y: 360 }
  order_square(edit shift, 420, 360)
  shift.call_off(:scrub(square))
  expect loads(shift.crew.water) == (12, 0, 0) and shift.crew.orders.is_empty()

  was = copy shift.road
  order_square(edit shift, 420, 360)
  play_until(edit shift, is_half_scrubbed)
  shift.call_off(:scrub(square))
  gone = changes(was, shift.road)
  for _ in 0..5 * 30 { _ = shift.advance() }
  expect loads(shift.crew.water) == (11, 0, 1) and shift.crew.squares_scrubbed == 0
  expect not gone.is_empty() and changes(was, shift.road) == gone
  expect score.has_stray_paint(square, shift.road, shift.plan)

  order_square(edit shift, 420, 360)
  play_until(edit shift, has_no_orders)
  expect loads(shift.crew.water) == (10, 0, 2) and shift.crew.squares_scrubbed == 1
  expect resemblance(shift) == 61 and order_square(edit shift, 420, 360) fails :nothing_to_scrub
}

test "at the end, scrubbing stops where it is, and loads that were only set aside return" {
  set_time_limit(2m)
  var shift = tracked_sunday()
  for x in [420, 480] { shift.send_to_scrub(:otis, Square { x, y: 360 }) }
  play_until(edit shift, is_half_scrubbed)
  if each(false, true) {
    shift.knock_off()
  } else {
    end_after(edit shift, 1)
    _ = shift.advance()
  }

  was = copy shift.road
  expect order_square(edit shift, 480, 360) fails :tools_down
  for _ in 0..30 { _ = shift.advance() }
  expect loads(shift.crew.water) == (11, 0, 1)
    and shift.crew.squares_scrubbed == 0
    and shift.road == was
}

// A square is ordered or called off each second, while the markings are being painted and smeared.
test "among wet paint, cones and traffic, scrubbing takes only stray paint from a paid-for square" {
  set_time_limit(4m)
  var shift = with_everything_ordered(:sunday, each(1..=2)), rng = random.new(1)
  for marking in [0, 1, 2, 3] { shift.call_off(:paint(marking)) }
  while shift.period() == :working and shift.crew.water.used < 12 {
    if shift.now % 30 == 0 { meddle(edit shift, edit rng) }
    if shift.now % 5 == 0 { expect_harmless_crew(shift) }
    _ = shift.advance()
  }

  expect shift.crew.water.used == 12 and 0 < shift.crew.squares_scrubbed < 12
}

fn meddle(edit shift: Shift, edit rng: Rng) {
  move_a_cone(edit shift, edit rng)
  square = Square { x: 60 * rng.between(4, 7), y: 60 * rng.between(4, 7) }
  if shift.crew.painter_of(:scrub(square)) is not none { return shift.call_off(:scrub(square)) }
  shift.send_to_scrub(Name.all[rng.below(2)], square) catch :nothing_to_scrub | :out_of_water {}
  if rng.chance(0.2) { shift.send(Name.all[rng.below(2)], rng.below(12)) }
}

// Tries a tick of the crew's work without the traffic's, which moves paint too.
fn expect_harmless_crew(shift: Shift) {
  var after = copy shift.crew, road = copy shift.road
  after.advance(shift.plan, shift.traffic.street.vehicles, edit road, shift.now)
  for (pigment, cell) in changes(shift.road, road) {
    if shift.plan.finished.layers[pigment].depth(cell) > 0 {
      expect road.layers[pigment].depth(cell) == pavement.fresh_depth
    } else {
      job = Job.scrub(Square.around(cell))
      expect road.layers[pigment].depth(cell) == 0
      expect Name.all.any(name => shift.crew.queue_of(name).first() == job)
      expect after.orders.all(order => order.job != job or order.strokes > 0)
    }
  }

  expect after.water.used >= after.squares_scrubbed + after.orders.count(order => order.strokes > 0)
}
