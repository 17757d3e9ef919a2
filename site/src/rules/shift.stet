// One whole game: the road, the traffic, the crew and the clock.
import ./crew { Crew, Job, Status }
import ./history { Change, History, Undone }
import ./painter { Name }
import ./pavement { Pavement, pigment_count }
import ./plan { Plan }
import ./score
import ./scrubbing { ScrubRefusal }
import ./squares { Square }
import ./stencil { Bounds }
import ./ticks
import ./traffic { Incident, Traffic }
import ./vector { Vector }
import ./work_order { WorkOrder }

// The traffic has run for this long before the shift begins, so that the road is already busy.
const head_start = 24 * ticks.per_second

// The picture waits for the last paint to dry, so stopping early doesn't save any guarding.
pub type Period = working | drying | over

// The page can only read these fields, so each of its changes goes through a method.
pub type Shift {
  pub readonly work_order: WorkOrder,
  pub readonly plan: Plan,
  pub readonly road: Pavement,
  pub readonly traffic: Traffic,
  pub readonly crew: Crew,
  pub readonly history: History = History(),
  pub readonly now: u32 = 0,
  ends_at: u32,
  // These hold the ids of the vehicles that touched wet paint, and that steered by stray paint.
  pub readonly smeared: Set<Int> = Set(),
  pub readonly misled: Set<Int> = Set(),
}
  // There's never more of a color than there was, unless a painter has been told to spray it.
  claim every method {
    every pigment in 0..pigment_count {
      (old @crew).has_order_in(pigment, old @plan.markings)
        or @traffic.paint_with(@road, pigment) <= (old @traffic).paint_with(old @road, pigment)
    }
  }

pub fn Shift.new(work_order: WorkOrder, seed: Int) -> Shift {
  wanted = Plan(work_order.repaved())
  var shift = Shift {
    work_order,
    crew: Crew(wanted.markings.size),
    plan: wanted,
    road: plan.road_before_work(work_order.repaved()),
    traffic: Traffic(work_order.vehicles_a_minute, seed),
    ends_at: u32(work_order.minutes * 60 * ticks.per_second),
  }

  for _ in 0..head_start { shift.idle() }

  shift
}

// Lets the traffic run for a tick that isn't taken from the shift's time.
pub fn Shift.idle(edit self) {
  @ends_at += 1
  _ = @advance()
}

pub fn Shift.ticks_left(self) -> Int { max(Int(@ends_at) - Int(@now), 0) }

pub fn Shift.period(self) -> Period {
  if @now < @ends_at { :working } else if @crew.has_wet_paint(@now) { :drying } else { :over }
}

pub fn Shift.advance(edit self) -> List<Incident> {
  // The traffic gets one tick, on the real road and not on the plan.
  claim Traffic.advance.calls.size == 1
  claim before Traffic.advance(_, road, now) { identical(road, old @road) and now == old @now }

  // Each coat's drying time starts at this tick.
  claim before pavement.Layer.coat(_, _, now) { now == old @now }

  // Scrubbing goes by this shift's own plan.
  claim before scrubbing.wipe(_, _, wanted, _) { identical(wanted, old @plan) }

  incidents = @traffic.advance(edit @road, @now)
  @crew.advance(@plan, @traffic.street.vehicles, edit @road, @now)
  for index in 0..@traffic.drivers.size {
    own = @traffic.street.vehicles[index]
    if own.tires.any(tire => tire.has_touched_wet_paint()) { @smeared.add(own.id) }
    if @is_misled(index) { @misled.add(own.id) }
  }

  @now += 1
  if @now == @ends_at { @crew.down_tools() }
  incidents
}

// Whether stray paint has this driver following a lane that the plan doesn't give them.
pub fn Shift.is_misled(self, index: Int) -> Bool {
  lane = @traffic.drivers[index].course.lane else return false
  kind = @traffic.street.vehicles[index].kind
  plan.lane_middles(kind).all(middle => (middle - lane.middle).abs() > 10.0)
    and not lane.is_marked_on(@plan.finished)
}

pub fn Shift.knock_off(edit self) {
  @ends_at = min(@ends_at, @now)
  @crew.down_tools()
}

pub fn Shift.send(edit self, name: Name, marking: Int) {
  if @period() == :working { @crew.send(name, marking) }
}

pub fn Shift.send_to_scrub(edit self, name: Name, square: Square) {
  if @period() != :working { fail ScrubRefusal.tools_down }
  if not score.has_stray_paint(square, @road, @plan) { fail ScrubRefusal.nothing_to_scrub }
  @crew.send_to_scrub(name, square)
}

pub fn Shift.call_off(edit self, job: Job) { @crew.call_off(job) }

// Moves the cone that stands at `from`. If none does, it takes one off the truck.
pub fn Shift.put_cone(edit self, spot: Vector, from: Vector?) {
  change: Change = match from {
    some(cone) if @traffic.street.cones.has(cone) => :moved(cone, spot)
    else => :set_out(spot)
  }

  @traffic.put_cone(spot, from)
  @history.record(change)
}

// This does nothing if a driver has thrown that cone back meanwhile.
pub fn Shift.put_back_cone(edit self, cone: Vector) {
  if @traffic.put_back_cone(cone) { @history.record(:put_back([cone])) }
}

pub fn Shift.collect_cones(edit self) {
  collected = copy @traffic.street.cones.on_road
  for cone in collected { _ = @traffic.put_back_cone(cone) }
  @history.record(:put_back(collected))
}

pub fn Shift.undo(edit self) -> Undone? {
  // Undo changes only cones.
  claim identical(self, Shift { ..old self, traffic: @traffic, history: @history })
  claim @traffic.differs_only_in_cones(old @traffic)

  @history.undo(edit @traffic)
}

pub fn Shift.status(self, marking: Int) -> Status { @crew.status(marking, @now) }

pub fn Shift.bounds_of(self, job: Job) -> Bounds {
  match job {
    :paint(marking) => @plan.markings[marking].bounds
    :scrub(square) => square.bounds()
  }
}

pub fn Shift.painted_count(self) -> Int {
  List.filled_by(@plan.markings.size, i => @status(i)).count(status => status is :wet(_) | :dry)
}

pub fn Shift.is_all_painted(self) -> Bool { @painted_count() == @plan.markings.size }

pub fn Shift.is_all_done(self) -> Bool { @is_all_painted() and @crew.orders.is_empty() }

// The marking that's nearest to a spot, if any is within `reach` of it.
pub fn Shift.marking_near(self, spot: Vector, reach: F64) -> Int? {
  gaps = @plan.markings.map(marking => marking.bounds.gap_to(spot))
  least = try gaps.min()
  if least <= reach { try gaps.find(least) } else { none }
}
