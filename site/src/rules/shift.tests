import random { Rng }
import ./bands { add_band }
import ./cones
import ./grid { Cell }
import ./helm
import ./plan { Marking }
import ./roads
import ./score { Score }
import ./vehicle { Steering, Vehicle }

fn play_out(edit shift: Shift) {
  while shift.stage() != :over { _ = shift.advance() }
}

fn with_everything_ordered(order: WorkOrder, seed: Int) -> Shift {
  var shift = Shift(order, seed)
  for i in 0..shift.plan.markings.size { shift.send(Name.all[i % 2], i) }

  shift
}

// Orders every marking at once, and leaves the cones on the truck.
fn play_carelessly(order: WorkOrder, seed: Int) -> Shift {
  var shift = with_everything_ordered(order, seed)
  play_out(edit shift)
  shift
}

// A line gets a row of cones along it, and anything else gets one at each corner. A car fits
// between the corners of a wide marking, so there's one in the middle too.
fn guard_posts(marking: Marking) -> List<Vector> {
  (low, high) = (marking.bounds.low, marking.bounds.high)
  match marking.pattern {
    :center_line => []
    :lane_line => [0.02, 0.26, 0.5, 0.74, 0.98].map(share => low.blend(high, share))
    :bike_lane => [low, low.blend(high, 0.5), high]
    else => [low, high, Vector(low.x, high.y), Vector(high.x, low.y), low.blend(high, 0.5)]
  }
}

// Whether a vehicle is within 12 pixels of a post, or will be within its next 140, turns included.
fn is_heading_for(own: Vehicle, post: Vector) -> Bool {
  var pose = own.pose
  for _ in 0..=14 {
    if pose.body.gap_to(post) < 12.0 { return true }
    pose = pose.advanced(own.kind, Steering { aim: pose.offset }, 10.0)
  }

  false
}

// Cones off a marking once nobody's about to drive there, paints it, and waits until it's dry.
fn paint_carefully(edit shift: Shift, markings: [Int]) {
  for marking in markings {
    posts = guard_posts(shift.plan.markings[marking])
    while shift.traffic.street.vehicles.any(own => posts.any(post => is_heading_for(own, post))) {
      _ = shift.advance()
    }

    for post in posts {
      shift.put_cone(post, none) catch :on_a_cone {}
    }

    shift.send(shift.crew.best_for(roads.center), marking)
  }

  while not shift.crew.orders.is_empty() or shift.crew.has_wet_paint(shift.now) {
    _ = shift.advance()
  }

  shift.collect_cones()
}

// Each batch leaves a lane open in both directions.
fn play_carefully(seed: Int) -> Shift {
  var shift = Shift(:sunday, seed)
  batches: List<List<Int>> = [[0, 1, 2], [3, 5], [4, 9], [6, 11], [7, 10], [8]]
  for batch in batches { paint_carefully(edit shift, batch) }
  shift
}

fn resemblance(shift: Shift) -> Int { score.survey(shift.road, shift.plan).resemblance }

test "guarding the paint pays" {
  set_time_limit(3m)
  careful = play_carefully(each(1..=20))
  expect careful.stage() == :working and careful.painted_count() == 12
  expect resemblance(careful) >= 90
}

test "careless work fails, and its tracks mislead drivers" {
  set_time_limit(3m)
  careless = play_carelessly(:sunday, each(1..=5))
  expect careless.painted_count() == 12 and resemblance(careless) < 65
  expect careless.smeared.size > 0 and careless.misled.size > 0
}

test "with seed 12, each work order that's played carelessly ends with the same figures every time" {
  set_time_limit(3m)
  (order, coverage, points, smeared, misled) = each(
    (WorkOrder.sunday, 97, 71, 9, 59),
    (WorkOrder.lunch, 97, 56, 25, 161),
    (WorkOrder.rush, 95, 49, 65, 355),
  )
  shift = play_carelessly(order, 12)
  expect score.survey(shift.road, shift.plan) == Score { coverage, resemblance: points }
  expect (shift.smeared.size, shift.misled.size) == (smeared, misled)
}

test "if nothing is painted, the traffic leaves the road as it was and nobody is misled" {
  set_time_limit(2m)
  var shift = Shift(:sunday, 1)
  expect shift.ticks_left() == 4 * 60 * 30
  play_out(edit shift)
  expect shift.road == plan.road_before_work(shift.order.repaved())
  expect shift.smeared.size == 0 and shift.misled.size == 0
}

test "a cyclist whom a green track draws into the traffic has been led astray" {
  var shift = Shift(:sunday, 1)
  add_band(edit shift.road, :green, 74, 78)
  loop {
    _ = shift.advance()
    expect shift.stage() == :working
    for index, own in shift.traffic.street.vehicles {
      if own.kind == :bicycle and shift.traffic.drivers[index].course.steering.aim == 76.0 {
        expect shift.misled.has(own.id)
        return
      }
    }
  }
}

test "whoever follows a stray line is misled, unless the finished road would give them that lane too" {
  set_time_limit(2m)
  offset = each(10, 30, 46, 60, 70, 78, 88, 100)
  var shift = Shift(:sunday, 1), followers = 0
  add_band(edit shift.road, :green, offset, offset + 4)
  for _ in 0..20 * 30 {
    _ = shift.advance()
    for index, own in shift.traffic.street.vehicles {
      lane = shift.traffic.drivers[index].course.lane else continue

      // Along here, the plan has both the motorists' lanes and the cyclists'.
      if own.pose.route.arm != :west or not -315.0 < own.pose.along < -290.0 { continue }
      planned = helm.lanes_for(own, shift.plan.finished)
      expect shift.is_misled(index) == planned.all(one => (one.middle - lane.middle).abs() > 10.0)
      followers += 1
    }
  }

  expect followers > 0
}

test "knocking off stops the painters, but the picture waits until the paint is dry" {
  var shift = Shift(:sunday, 1)
  shift.send(:rosa, 0)
  while not shift.crew.has_wet_paint(shift.now) { _ = shift.advance() }
  painted_at = shift.now - 1
  shift.knock_off()
  shift.send(:otis, 1)
  expect shift.stage() == :drying and shift.crew.orders.is_empty()
  play_out(edit shift)
  expect shift.now == painted_at + 14 * 30
}

test "the painters stop when the time runs out" {
  var shift = Shift(:sunday, 1)
  shift.ends_at = shift.now + 10
  shift.send(:rosa, 0)
  play_out(edit shift)
  expect shift.crew.orders.is_empty() and shift.painted_count() == 0
}

test "even in the rush hour, the painters can get to every marking in time" {
  set_time_limit(2m)
  expect play_carelessly(:rush, 1).is_all_painted()
}

// `unhindered` is how many would get through the shift if they could drive through each other.
test "no two vehicles overlap when tracks have muddled the lanes, and traffic still flows" {
  set_time_limit(3m)
  (order, unhindered) = each((WorkOrder.sunday, 221), (WorkOrder.rush, 534))
  var shift = with_everything_ordered(order, 10)
  while shift.stage() != :over {
    _ = shift.advance()
    expect traffic.are_all_apart(shift.traffic)
  }

  expect 10 * traffic.count_gone(shift.traffic) >= 9 * unhindered
}

test "wherever cones are moved in a shift, no two vehicles overlap, and the road empties after it" {
  set_time_limit(4m)
  var shift = with_everything_ordered(each(WorkOrder.all), 1), rng = random.new(1)
  while shift.stage() != :over {
    if shift.now % 45 == 0 { move_a_cone(edit shift, edit rng) }
    _ = shift.advance()
    expect traffic.are_all_apart(shift.traffic)
  }

  traffic.expect_to_empty(shift.traffic, shift.road, shift.now)
}

fn move_a_cone(edit shift: Shift, edit rng: Rng) {
  from = cones.next_to_move(shift.traffic.street.cones, edit rng)
  loop {
    spot = Vector(1080.0 * rng.float(), 720.0 * rng.float())
    if shift.traffic.street.refusal(spot, from) is none { return shift.put_cone(spot, from) }
  }
}

// A careless Sunday with 2:30 on the clock, when its paint is dry and its tracks are all printed.
fn tracked_sunday() -> Shift {
  var shift = with_everything_ordered(:sunday, 1)
  while shift.ticks_left() > 150 * 30 { _ = shift.advance() }
  shift
}

fn order_square(edit shift: Shift, x: Int, y: Int) {
  square = Square { x, y }
  shift.send_to_scrub(shift.crew.best_for(square.bounds().middle()), square)
}

fn finish_orders(edit shift: Shift) {
  while not shift.crew.orders.is_empty() { _ = shift.advance() }
}

fn loads(shift: Shift) -> (Int, Int, Int) {
  (shift.crew.water.left, shift.crew.water.set_aside, shift.crew.water.used)
}

// Each cell that has changed, with its color.
fn changes(was: Pavement, road: Pavement) -> List<(Int, Cell)> {
  var changed = List<(Int, Cell)>()
  for pigment, layer in road.layers {
    for tile, paint in layer.tiles {
      for index, depth in paint.depths {
        cell = Cell { tile, index }
        if depth != was.layers[pigment].depth(cell) { changed.push((pigment, cell)) }
      }
    }
  }

  changed
}

test "scrubbing a square gains what it was shown to, and changes no paint outside it" {
  set_time_limit(2m)
  var shift = tracked_sunday()
  expect score.survey(shift.road, shift.plan) == Score { coverage: 97, resemblance: 58 }
  gains = score.gains(shift.road, shift.plan)
  expect gains.size == 41
  for (x, y, points) in [(420, 360, "3.0"), (480, 360, "2.0"), (540, 420, "1.4")] {
    expect gains.get(Square { x, y }).map(gain => gain.to_fixed(1)) == points
  }

  was = copy shift.road
  order_square(edit shift, 420, 360)
  expect loads(shift) == (11, 1, 0)
  finish_orders(edit shift)
  expect loads(shift) == (11, 0, 1)
  expect score.survey(shift.road, shift.plan) == Score { coverage: 97, resemblance: 61 }
  expect changes(was, shift.road)
    .all(((_, cell)) => 420 <= cell.x() < 480 and 360 <= cell.y() < 420)
  order_square(edit shift, 480, 360)
  finish_orders(edit shift)
  expect resemblance(shift) == 64
}

test "twelve squares are shared out and done in time, and there's no water for a thirteenth" {
  set_time_limit(2m)
  var shift = tracked_sunday()
  for (x, y) in [
    (420, 360), (480, 360), (540, 420), (540, 240), (600, 420), (480, 300), (0, 240), (540, 300),
    (480, 420), (660, 420), (540, 120), (60, 240),
  ] {
    order_square(edit shift, x, y)
  }

  expect Name.all.map(name => shift.crew.queue_of(name).size) == [6, 6]
  expect order_square(edit shift, 540, 60) fails :out_of_water

  // Having nothing to scrub is the reason that comes first.
  expect order_square(edit shift, 900, 300) fails :nothing_to_scrub
  play_out(edit shift)
  expect score.survey(shift.road, shift.plan) == Score { coverage: 97, resemblance: 79 }
  expect shift.crew.squares_scrubbed == 12 and loads(shift) == (0, 0, 12)
}

test "a square that's called off returns its load, unless the scrubbing has started" {
  set_time_limit(2m)
  var shift = tracked_sunday()
  square = Square { x: 420, y: 360 }
  order_square(edit shift, 420, 360)
  shift.call_off(:scrub(square))
  expect loads(shift) == (12, 0, 0) and shift.crew.orders.is_empty()

  was = copy shift.road
  order_square(edit shift, 420, 360)
  while shift.crew.orders[0].strokes < 60 { _ = shift.advance() }
  shift.call_off(:scrub(square))
  gone = changes(was, shift.road)
  for _ in 0..5 * 30 { _ = shift.advance() }
  expect loads(shift) == (11, 0, 1) and shift.crew.squares_scrubbed == 0
  expect not gone.is_empty() and changes(was, shift.road) == gone
  expect score.has_stray_paint(square, shift.road, shift.plan)

  order_square(edit shift, 420, 360)
  finish_orders(edit shift)
  expect loads(shift) == (10, 0, 2) and shift.crew.squares_scrubbed == 1
  expect resemblance(shift) == 61 and order_square(edit shift, 420, 360) fails :nothing_to_scrub
}

test "at the end, scrubbing stops where it is, and loads that were only set aside return" {
  set_time_limit(2m)
  var shift = tracked_sunday()
  for x in [420, 480] { shift.send_to_scrub(:otis, Square { x, y: 360 }) }
  while shift.crew.orders[0].strokes < 60 { _ = shift.advance() }
  if each(false, true) {
    shift.knock_off()
  } else {
    shift.ends_at = shift.now + 1
    _ = shift.advance()
  }

  was = copy shift.road
  expect order_square(edit shift, 480, 360) fails :tools_down
  for _ in 0..30 { _ = shift.advance() }
  expect loads(shift) == (11, 0, 1) and shift.crew.squares_scrubbed == 0 and shift.road == was
}

// A square is ordered or called off each second, while the markings are being painted and smeared.
test "among wet paint, cones and traffic, scrubbing takes only stray paint from a paid-for square" {
  set_time_limit(4m)
  var shift = with_everything_ordered(:sunday, each(1..=2)), rng = random.new(1)
  for marking in [0, 1, 2, 3] { shift.call_off(:paint(marking)) }
  while shift.stage() == :working and shift.crew.water.used < 12 {
    if shift.now % 30 == 0 { meddle(edit shift, edit rng) }
    if shift.now % 5 == 0 { expect_harmless_crew(shift) }
    _ = shift.advance()
  }

  expect shift.crew.water.used == 12 and 0 < shift.crew.squares_scrubbed < 12
}

fn meddle(edit shift: Shift, edit rng: Rng) {
  move_a_cone(edit shift, edit rng)
  square = Square { x: 60 * rng.between(4, 7), y: 60 * rng.between(4, 7) }
  if shift.crew.painter_of(:scrub(square)) is not none { return shift.call_off(:scrub(square)) }
  shift.send_to_scrub(Name.all[rng.below(2)], square) catch :nothing_to_scrub | :out_of_water {}
  if rng.chance(0.2) { shift.send(Name.all[rng.below(2)], rng.below(12)) }
}

// Tries a tick of the crew's work without the traffic's, which moves paint too.
fn expect_harmless_crew(shift: Shift) {
  var after = copy shift.crew, road = copy shift.road
  after.advance(shift.plan, shift.traffic.street.vehicles, edit road, shift.now)
  for (pigment, cell) in changes(shift.road, road) {
    if shift.plan.finished.layers[pigment].depth(cell) > 0 {
      expect road.layers[pigment].depth(cell) == pavement.fresh_depth
    } else {
      job = Job.scrub(Square.around(cell))
      expect road.layers[pigment].depth(cell) == 0
      expect Name.all.any(name => shift.crew.queue_of(name).first() == job)
      expect after.orders.all(order => order.job != job or order.strokes > 0)
    }
  }

  expect after.water.used >= after.squares_scrubbed + after.orders.count(order => order.strokes > 0)
}

const bus_stop = 11

fn run_until(edit shift: Shift, seconds_left: Int) {
  while shift.ticks_left() > seconds_left * 30 { _ = shift.advance() }
}

// How many of the bus stop's points have been sprayed since this tick.
fn sprayed_since(shift: Shift, tick: u32) -> Int {
  red = shift.road.layers[Int(pavement.Pigment.red)]
  last_wet = tick + pavement.drying_time - 1
  shift.plan.markings[bus_stop].points.count(point => red.is_wet(plan.cell_of(point), last_wet))
}

// Sends a painter to the bus stop until they've sprayed this many points or finished. Returns how
// many that was, and for how many ticks they were spraying.
fn spray_bus_stop(edit shift: Shift, name: Name, most: Int = 1936) -> (Int, Int) {
  start = shift.now
  var spraying = 0
  shift.send(name, bus_stop)
  while not shift.crew.orders.is_empty() and sprayed_since(shift, start) < most {
    _ = shift.advance()
    if shift.crew.painters[Int(name)].activity == :spraying { spraying += 1 }
  }

  (sprayed_since(shift, start), spraying)
}

test "after a touch-up is called off, the next one goes over the whole marking" {
  var shift = Shift(:sunday, 1)
  expect shift.plan.markings[bus_stop].points.size == 1936
  shift.send(:rosa, bus_stop)
  run_until(edit shift, 200)
  expect shift.status(bus_stop) == :dry
  start = shift.now
  shift.send(:rosa, bus_stop)
  run_until(edit shift, 195)
  shift.call_off(:paint(bus_stop))
  expect 968 < sprayed_since(shift, start) < 1936

  run_until(edit shift, 150)
  (points, spraying) = spray_bus_stop(edit shift, :rosa)
  expect points == 1936 and 120 <= spraying <= 135
}

test "a first coat that's called off goes on from where it stopped, as does one that's handed over" {
  var shift = Shift(:sunday, 1)
  (most, _) = spray_bus_stop(edit shift, :rosa, most: 1936 * 4 / 5)
  shift.call_off(:paint(bus_stop))
  for _ in 0..40 * 30 { _ = shift.advance() }
  expect shift.status(bus_stop) == :unpainted
  (rest, spraying) = spray_bus_stop(edit shift, :rosa)
  expect most + rest == 1936 and 24 <= spraying <= 30 and shift.painted_count() == 1

  while shift.status(bus_stop) != :dry { _ = shift.advance() }
  (half, _) = spray_bus_stop(edit shift, :rosa, most: 968)
  (other_half, _) = spray_bus_stop(edit shift, :otis)
  expect half < 984 and half + other_half == 1936 and shift.crew.orders.is_empty()
}
