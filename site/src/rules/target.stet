// What the player is pointing at, which decides what a click does.
import ./crew { Job }
import ./painter { Name }
import ./roads
import ./shift { Shift }
import ./squares { Square }
import ./stencil { Bounds }
import ./vector { Vector }

pub const truck = Bounds { low: Vector(176.0, 534.0), high: Vector(356.0, 600.0) }

const cone_reach = 13.0
const marking_reach = 6.0

// A job is one that a painter could be sent to, and an order is one that a painter has been sent
// to.
pub type Target = cone(Vector) | job(Job, Name) | order(Job) | truck | road | nothing

// What the player has picked for their clicks: nothing, a painter for the next job, cones, or
// scrubbing, with or without a painter.
pub type Tool = usual | painter(Name) | cones | scrub(Name?)

pub fn Tool.picked(self) -> Name? {
  match self {
    :painter(name) => name
    :scrub(name) => name
    :usual | :cones => none
  }
}

// This leaves Scrub on, but not Place cones.
pub fn Tool.with_pick(self, picked: Name?) -> Tool {
  if self is :scrub(_) { return :scrub(picked) }
  if picked is some(name) { :painter(name) } else { :usual }
}

pub fn Tool.without_scrub(self) -> Tool {
  if self is :scrub(picked) { Tool.usual.with_pick(picked) } else { self }
}

pub fn at(spot: Vector, current: Shift, tool: Tool) -> Target {
  // While cones are being placed, all of the road is for them, and nowhere is a painter's.
  claim if tool == :cones { result is not (:job(_, _) | :order(_)) }
  claim if tool == :cones and roads.is_on_road(spot) { result is :road | :cone(_) }

  // While Scrub is on, nowhere is a place for a cone or a marking to paint. Until the painters
  // stop, all of the road that's free of cones is its square.
  claim if tool is :scrub(_) {
    result is not (:road | :job(:paint(_), _) | :order(:paint(_)))
  }

  claim if result is :job(:scrub(square), _) | :order(:scrub(square)) {
    tool is :scrub(_) and Square.at(spot) == square
  }

  claim if tool is :scrub(_) and current.period() == :working and roads.is_on_road(spot) {
    result is :job(_, _) | :order(_) | :cone(_)
  }

  if current.traffic.street.cones.nearest(spot, cone_reach) is some(cone) { return :cone(cone) }
  if truck.gap_to(spot) <= 0.0 { return :truck }
  if tool is :scrub(picked) { return square_at(spot, current, picked) else :nothing }
  if work_at(spot, current, tool) is some(work) { return work }
  if roads.is_on_road(spot) { :road } else { :nothing }
}

// A square counts beyond the curb too, since a tire can cut a corner.
fn square_at(spot: Vector, current: Shift, picked: Name?) -> Target? {
  if current.period() != :working { return none }
  job = Job.scrub(try Square.at(spot))
  if current.crew.painter_of(job) is not none { return :order(job) }
  :job(job, picked else current.crew.best_for(spot))
}

// A finished marking is just road to stand a cone on, unless a painter is picked to touch it up.
fn work_at(spot: Vector, current: Shift, tool: Tool) -> Target? {
  if tool == :cones or current.period() != :working { return none }
  marking = try current.marking_near(spot, marking_reach)
  if tool is :painter(name) { return :job(:paint(marking), name) }
  match current.status(marking) {
    :unpainted | :wet_in_part(_) => :job(:paint(marking), current.crew.best_for(spot))
    :ordered(_) => :order(:paint(marking))
    :wet(_) | :dry => none
  }
}
