// Whole shifts, from the first order to the picture. The helpers are in shift.fakes.
import random
import ./helm
import ./helpers { add_band }
import ./plan { Marking }
import ./roads
import ./score { Score }
import ./vehicle { Steering, Vehicle }

// Orders every marking at once, and leaves the cones on the truck.
fn play_carelessly(work_order: WorkOrder, seed: Int) -> Shift {
  var shift = with_everything_ordered(work_order, seed)
  play_until(edit shift, is_over)
  shift
}

// A line gets a row of cones along it, and anything else gets one at each corner. A car fits
// between the corners of a wide marking, so there's one in the middle too.
fn guard_posts(marking: Marking) -> List<Vector> {
  (low, high) = (marking.bounds.low, marking.bounds.high)
  match marking.pattern {
    :center_line => []
    :lane_line => [0.02, 0.26, 0.5, 0.74, 0.98].map(share => low.blend(high, share))
    :bike_lane => [low, low.blend(high, 0.5), high]
    else => [low, high, Vector(low.x, high.y), Vector(high.x, low.y), low.blend(high, 0.5)]
  }
}

// Whether a vehicle is within 12 pixels of a post, or will be within its next 140, turns included.
fn is_heading_for(own: Vehicle, post: Vector) -> Bool {
  var pose = own.pose
  for _ in 0..=14 {
    if pose.body.gap_to(post) < 12.0 { return true }
    pose = pose.advanced(own.kind, Steering { aim: pose.offset }, 10.0)
  }

  false
}

// Cones off a marking once nobody's about to drive there, paints it, and waits until it's dry.
fn paint_carefully(edit shift: Shift, markings: [Int]) {
  for marking in markings {
    posts = guard_posts(shift.plan.markings[marking])
    play_until(edit shift, later => {
      not later.traffic.street.vehicles.any(own => posts.any(post => is_heading_for(own, post)))
    })

    for post in posts {
      shift.put_cone(post, none) catch :on_a_cone {}
    }

    shift.send(shift.crew.best_for(roads.center), marking)
  }

  play_until(edit shift, later => has_no_orders(later) and not later.crew.has_wet_paint(later.now))
  shift.collect_cones()
}

// Each batch leaves a lane open in both directions.
fn play_carefully(seed: Int) -> Shift {
  var shift = Shift(:sunday, seed)
  batches: List<List<Int>> = [[0, 1, 2], [3, 5], [4, 9], [6, 11], [7, 10], [8]]
  for batch in batches { paint_carefully(edit shift, batch) }
  shift
}

test "guarding the paint pays" {
  set_time_limit(3m)
  careful = play_carefully(each(1..=20))
  expect careful.period() == :working and careful.painted_count() == 12
  expect resemblance(careful) >= 90
}

test "careless work fails, and its tracks mislead drivers" {
  set_time_limit(3m)
  careless = play_carelessly(:sunday, each(1..=5))
  expect careless.painted_count() == 12 and resemblance(careless) < 65
  expect careless.smeared.size > 0 and careless.misled.size > 0
}

test "with seed 12, each work order that's played carelessly ends with the same figures every time" {
  set_time_limit(3m)
  (work_order, coverage, points, smeared, misled) = each(
    (WorkOrder.sunday, 97, 71, 9, 59),
    (WorkOrder.lunch, 97, 56, 25, 161),
    (WorkOrder.rush, 95, 49, 65, 355),
  )
  shift = play_carelessly(work_order, 12)
  expect score.survey(shift.road, shift.plan) == Score { coverage, resemblance: points }
  expect (shift.smeared.size, shift.misled.size) == (smeared, misled)
}

test "if nothing is painted, the traffic leaves the road as it was and nobody is misled" {
  set_time_limit(2m)
  var shift = Shift(:sunday, 1)
  expect shift.ticks_left() == 4 * 60 * 30
  play_until(edit shift, is_over)
  expect shift.road == plan.road_before_work(shift.work_order.repaved())
  expect shift.smeared.size == 0 and shift.misled.size == 0
}

test "a cyclist whom a green track draws into the traffic has been led astray" {
  var shift = Shift(:sunday, 1)
  add_band(edit shift.road, :green, 74, 78)
  loop {
    _ = shift.advance()
    expect shift.period() == :working
    for index, own in shift.traffic.street.vehicles {
      if own.kind == :bicycle and shift.traffic.drivers[index].course.steering.aim == 76.0 {
        expect shift.misled.has(own.id)
        return
      }
    }
  }
}

test "whoever follows a stray line is misled, unless the finished road would give them that lane too" {
  set_time_limit(2m)
  offset = each(10, 30, 46, 60, 70, 78, 88, 100)
  var shift = Shift(:sunday, 1), followers = 0
  add_band(edit shift.road, :green, offset, offset + 4)
  for _ in 0..20 * 30 {
    _ = shift.advance()
    for index, own in shift.traffic.street.vehicles {
      lane = shift.traffic.drivers[index].course.lane else continue

      // Along here, the plan has both the motorists' lanes and the cyclists'.
      if own.pose.route.arm != :west or not -315.0 < own.pose.along < -290.0 { continue }
      planned = helm.lanes_for(own, shift.plan.finished)
      expect shift.is_misled(index) == planned.all(one => (one.middle - lane.middle).abs() > 10.0)
      followers += 1
    }
  }

  expect followers > 0
}

test "knocking off stops the painters, but the picture waits until the paint is dry" {
  var shift = Shift(:sunday, 1)
  shift.send(:rosa, 0)
  play_until(edit shift, later => later.crew.has_wet_paint(later.now))
  painted_at = shift.now - 1
  shift.knock_off()
  shift.send(:otis, 1)
  expect shift.period() == :drying and shift.crew.orders.is_empty()
  play_until(edit shift, is_over)
  expect shift.now == painted_at + 14 * 30
}

test "the painters stop when the time runs out" {
  var shift = Shift(:sunday, 1)
  end_after(edit shift, 10)
  shift.send(:rosa, 0)
  play_until(edit shift, is_over)
  expect shift.crew.orders.is_empty() and shift.painted_count() == 0
}

test "even in the rush hour, the painters can get to every marking in time" {
  set_time_limit(2m)
  expect play_carelessly(:rush, 1).is_all_painted()
}

// `unhindered` is how many would get through the shift if they could drive through each other.
test "no two vehicles overlap when tracks have muddled the lanes, and traffic still flows" {
  set_time_limit(3m)
  (work_order, unhindered) = each((WorkOrder.sunday, 221), (WorkOrder.rush, 534))
  var shift = with_everything_ordered(work_order, 10)
  while shift.period() != :over {
    _ = shift.advance()
    expect traffic.are_all_apart(shift.traffic)
  }

  expect 10 * traffic.count_gone(shift.traffic) >= 9 * unhindered
}

test "wherever cones are moved in a shift, no two vehicles overlap, and the road empties after it" {
  set_time_limit(4m)
  var shift = with_everything_ordered(each(WorkOrder.all), 1), rng = random.new(1)
  while shift.period() != :over {
    if shift.now % 45 == 0 { move_a_cone(edit shift, edit rng) }
    _ = shift.advance()
    expect traffic.are_all_apart(shift.traffic)
  }

  traffic.expect_to_empty(shift.traffic, shift.road, shift.now)
}
