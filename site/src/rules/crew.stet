// The two painters, what each has been told to paint, and how far every marking has got. A marking
// is known by its index in the plan.
import ./grid
import ./painter { Name, Painter }
import ./pavement { Pavement, pigment_count }
import ./plan { Marking }
import ./vector { Vector }
import ./vehicle { Vehicle }

const cells_a_tick = 16

// `sprayed` counts the points of the coat that's under way.
data Progress { sprayed: Int = 0, has_full_coat: Bool = false, dries_at: u32 = 0 }

pub data Order { marking: Int, painter: Name }

// A marking that's left half done is wet in part, and then it's unpainted again.
pub type Status =
  | unpainted
  | ordered(Name)
  | wet_in_part(ticks_left: Int)
  | wet(ticks_left: Int)
  | dry

pub type Crew {
  pub readonly painters: List<Painter>,
  // These are done from first to last.
  pub readonly orders: List<Order> = [],
  progress: List<Progress>,
}

pub fn Crew.new(marking_count: Size) -> Crew {
  Crew {
    painters: [
      Painter { name: :rosa, position: Vector(286.0, 504.0) },
      Painter { name: :otis, position: Vector(246.0, 499.0) },
    ],
    progress: List.filled(marking_count, Progress {}),
  }
}

pub fn Crew.queue_of(self, name: Name) -> List<Int> {
  claim every marking in result { @orders.has(Order { marking, painter: name }) }

  @orders.filter(order => order.painter == name).map(order => order.marking)
}

pub fn Crew.status(self, marking: Int, now: u32) -> Status {
  if @orders.first_where(order => order.marking == marking) is some(found) {
    return :ordered(found.painter)
  }

  done = @progress[marking]
  match (done.has_full_coat, now < done.dries_at) {
    (false, false) => :unpainted
    (false, true) => :wet_in_part(done.dries_at - now)
    (true, true) => :wet(done.dries_at - now)
    (true, false) => :dry
  }
}

// This counts half-finished markings too.
pub fn Crew.has_wet_paint(self, now: u32) -> Bool { @progress.any(done => now < done.dries_at) }

pub fn Crew.has_just_dried(self, now: u32) -> Bool {
  @progress.any(done => done.has_full_coat and now == done.dries_at)
}

// The painter with the least to do, or if they're level, the nearer one.
pub fn Crew.best_for(self, spot: Vector) -> Name {
  best = @painters.min_by(one => (@queue_of(one.name).size, one.position.distance_to(spot)))
  best?.name else panic("the crew has no painters")
}

// This replaces any earlier order for the same marking.
pub fn Crew.send(edit self, name: Name, marking: Int) {
  @call_off(marking)
  @orders.push(Order { marking, painter: name })
}

pub fn Crew.call_off(edit self, marking: Int) { @orders.retain(order => order.marking != marking) }

pub fn Crew.down_tools(edit self) { @orders.clear() }

pub spec fn Crew.has_order_in(self, pigment: Int, markings: [Marking]) -> Bool {
  any order in @orders {
    markings.get(order.marking) is some(marking) and Int(marking.pattern.pigment) == pigment
  }
}

pub fn Crew.advance(
  edit self,
  markings: [Marking],
  vehicles: [Vehicle],
  edit road: Pavement,
  now: u32,
) {
  claim every pigment in 0..pigment_count {
    (old self).has_order_in(pigment, markings)
      or identical(road.layers[pigment], (old road).layers[pigment])
  }

  for name in Name.all {
    job = @queue_of(name).first()
    edit worker = @painters[Int(name)]
    if worker.dodge(vehicles) { continue }
    if job is some(marking) {
      is_done =
        work(edit worker, markings[marking], edit @progress[marking], vehicles, edit road, now)
      if is_done { @call_off(marking) }
    } else {
      worker.rest(vehicles)
    }
  }
}

// Does a tick's work on a marking, and returns true if that finishes its coat.
fn work(
  edit worker: Painter,
  marking: Marking,
  edit done: Progress,
  vehicles: [Vehicle],
  edit road: Pavement,
  now: u32,
) -> Bool {
  // A painter only sprays inside the marking, and in its color.
  claim before Pavement.coat(_, cell, pigment, _) {
    pigment == marking.pattern.pigment
      and any point in marking.points { grid.cell_at(point) == cell }
  }

  claim every pigment in 0..pigment_count {
    pigment == Int(marking.pattern.pigment)
      or identical(road.layers[pigment], (old road).layers[pigment])
  }

  next = marking.points[done.sprayed]
  worker.activity = :giving_way
  if worker.position.distance_to(next) > painter.reach - 6.0 { worker.walk(next, vehicles) }

  for point in marking.points[done.sprayed..min(done.sprayed + cells_a_tick, marking.points.size)] {
    is_covered = vehicles.any(other => other.pose.body.gap_to(point) < 0.0)
    if is_covered or worker.position.distance_to(point) > painter.reach { break }
    road.coat(plan.cell_of(point), marking.pattern.pigment, now)
    done.sprayed += 1
    done.dries_at = now + pavement.drying_time
    worker.activity = :spraying
  }

  if worker.activity == :spraying { worker.face(next - worker.position) }
  if done.sprayed < marking.points.size { return false }
  (done.sprayed, done.has_full_coat) = (0, true)
  true
}
