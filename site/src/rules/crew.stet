// The two painters, what each has been told to paint or scrub, and how far every marking has got. A
// marking is known by its index in the plan.
import ./painter { Name, Painter }
import ./pavement { Pavement, pigment_count }
import ./plan { Marking, Plan }
import ./scrubbing { ScrubRefusal, Stroke }
import ./spraying { Progress }
import ./squares { Square }
import ./vector { Vector }
import ./vehicle { Vehicle }
import ./water { Water }

pub type Job = paint(marking: Int) | scrub(Square)

// `strokes` counts those that have been made on a square.
pub data Order { job: Job, painter: Name, strokes: Stroke = 0 }

// A square's load is only set aside until its first stroke.
fn Order.holds_a_load(self) -> Bool { @job is :scrub(_) and @strokes == 0 }

// A marking that's left half done is wet in part, and then it's unpainted again.
pub type Status =
  | unpainted
  | ordered(Name)
  | wet_in_part(ticks_left: Int)
  | wet(ticks_left: Int)
  | dry

pub type Crew {
  pub readonly painters: List<Painter>,
  // These are done from first to last.
  pub readonly orders: List<Order> = [],
  progress: List<Progress>,
  pub readonly water: Water = Water(),
  pub readonly squares_scrubbed: Int = 0,
}
  claim @water.set_aside == @orders.count(order => order.holds_a_load())

  // A load has been used for each square that's finished or begun, and is never given back.
  claim @water.used >= @squares_scrubbed + @orders.count(order => order.strokes > 0)
  claim every method { @water.used >= old @water.used }

  // A touch-up is only part done while it's ordered, so each new one starts at the first point.
  claim every marking in 0..@progress.size {
    not @progress[marking].has_full_coat
      or @progress[marking].sprayed == 0
      or any order in @orders { order.job == :paint(marking) }
  }

pub fn Crew.new(marking_count: Size) -> Crew {
  Crew {
    painters: [
      Painter { name: :rosa, position: Vector(286.0, 504.0) },
      Painter { name: :otis, position: Vector(246.0, 499.0) },
    ],
    progress: List.filled(marking_count, Progress {}),
  }
}

pub fn Crew.queue_of(self, name: Name) -> List<Job> {
  claim every job in result {
    any order in @orders { order.job == job and order.painter == name }
  }

  @orders.filter(order => order.painter == name).map(order => order.job)
}

pub fn Crew.painter_of(self, job: Job) -> Name? {
  @orders.first_where(order => order.job == job)?.painter
}

pub fn Crew.status(self, marking: Int, now: u32) -> Status {
  if @painter_of(:paint(marking)) is some(name) { return :ordered(name) }
  done = @progress[marking]
  match (done.has_full_coat, now < done.dries_at) {
    (false, false) => :unpainted
    (false, true) => :wet_in_part(done.dries_at - now)
    (true, true) => :wet(done.dries_at - now)
    (true, false) => :dry
  }
}

// This counts half-finished markings too.
pub fn Crew.has_wet_paint(self, now: u32) -> Bool { @progress.any(done => now < done.dries_at) }

pub fn Crew.has_just_dried(self, now: u32) -> Bool {
  @progress.any(done => done.has_full_coat and now == done.dries_at)
}

// The painter with the least to do, or if they're level, the nearer one.
pub fn Crew.best_for(self, spot: Vector) -> Name {
  best = @painters.min_by(one => (@queue_of(one.name).size, one.position.distance_to(spot)))
  best?.name else panic("the crew has no painters")
}

// This replaces any earlier order for the same marking.
pub fn Crew.send(edit self, name: Name, marking: Int) {
  // A coat that's handed over goes on from where it had got to.
  claim identical(@progress, old @progress)

  @orders.retain(order => order.job != :paint(marking))
  @orders.push(Order { job: :paint(marking), painter: name })
}

// This fails if no load is left. An earlier order for the same square stands.
pub fn Crew.send_to_scrub(edit self, name: Name, square: Square) {
  // A new order starts from its first stroke, so it can't ride on an earlier one's load.
  claim identical(self, old self)
    or identical(@orders, old @orders + [Order { job: :scrub(square), painter: name, strokes: 0 }])

  if @painter_of(:scrub(square)) is not none { return }
  if @water.left == 0 { fail ScrubRefusal.out_of_water }
  @water.set_one_aside()
  @orders.push(Order { job: :scrub(square), painter: name })
}

pub fn Crew.call_off(edit self, job: Job) {
  // Only this marking's touch-up is forgotten.
  claim every marking, done in old @progress {
    (job == :paint(marking) and done.has_full_coat) or @progress.get(marking) == done
  }

  @water.put_back(@orders.count(order => order.job == job and order.holds_a_load()))
  @orders.retain(order => order.job != job)
  if job is :paint(marking) { @progress[marking].call_off() }
}

pub fn Crew.down_tools(edit self) {
  @water.put_back(@water.set_aside)
  @orders.clear()
  for edit done in @progress { done.call_off() }
}

pub spec fn Crew.has_order_in(self, pigment: Int, markings: [Marking]) -> Bool {
  any order in @orders {
    order.job is :paint(index)
      and markings.get(index) is some(marking)
      and Int(marking.pattern.pigment) == pigment
  }
}

pub fn Crew.advance(edit self, wanted: Plan, vehicles: [Vehicle], edit road: Pavement, now: u32) {
  // Only an order for paint adds any, and without an order for a square, nothing else is touched.
  claim every pigment in 0..pigment_count {
    (was, left) = ((old road).layers[pigment], road.layers[pigment])
    (old self).has_order_in(pigment, wanted.markings)
      or identical(left, was)
      or (left.total() <= was.total() and any order in old @orders { order.job is :scrub(_) })
  }

  for name in Name.all {
    first = @orders.find_where(order => order.painter == name)
    edit worker = @painters[Int(name)]
    if worker.dodge(vehicles) { continue }
    at = first else {
      worker.rest(vehicles)
      continue
    }

    Order { job, strokes, .. } = @orders[at]
    match job {
      :paint(index) => {
        marking = wanted.markings[index]
        edit done = @progress[index]
        is_finished = spraying.spray(edit worker, marking, edit done, vehicles, edit road, now)
        if is_finished { _ = @orders.remove(at) }
      }
      :scrub(square) => if scrubbing.get_ready(edit worker, square, strokes, vehicles) {
        @scrub(at, square, wanted, edit road)
      }
    }
  }
}

// Makes the next stroke of the order at this index. The first one uses its load.
fn Crew.scrub(edit self, at: Int, square: Square, wanted: Plan, edit road: Pavement) {
  proved require 0 <= at < @orders.size and @orders[at].job == :scrub(square)
  claim scrubbing.only_stray_paint_went(old road, road, square, wanted)
  claim @water.used == old @water.used + (if old @orders[at].strokes == 0 { 1 } else { 0 })
  claim every pigment in 0..pigment_count {
    road.layers[pigment].total() <= (old road).layers[pigment].total()
  }

  claim every order in @orders {
    any earlier in old @orders { earlier.job == order.job }
  }

  stroke = @orders[at].strokes
  if stroke == 0 { @water.use_one() }
  scrubbing.wipe(square, stroke, wanted, edit road)
  if stroke + 1 < scrubbing.stroke_count {
    @orders[at].strokes += 1
  } else {
    _ = @orders.remove(at)
    @squares_scrubbed += 1
  }
}
