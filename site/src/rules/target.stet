// What the player is pointing at, which decides what a click does.
import ./crew { Job }
import ./painter { Name }
import ./roads
import ./shift { Shift }
import ./stencil { Bounds }
import ./vector { Vector }

pub const truck = Bounds { low: Vector(176.0, 534.0), high: Vector(356.0, 600.0) }

const cone_reach = 13.0
const marking_reach = 6.0

// A cone is known by its place, since its index changes when a driver throws another one back. A
// job is a marking that could be painted, and an order is one that a painter has been sent to.
pub type Target =
  | cone(Vector)
  | job(marking: Int, painter: Name)
  | order(Job)
  | truck
  | road
  | nothing

// What the player has picked for their clicks: nothing, a painter for the next job, or cones.
pub type Tool = usual | painter(Name) | cones

pub fn at(spot: Vector, current: Shift, tool: Tool) -> Target {
  // While cones are being placed, all of the road is for them, and nowhere is a painter's.
  claim if tool == :cones { result is not (:job(_, _) | :order(_)) }
  claim if tool == :cones and roads.is_on_road(spot) { result is :road | :cone(_) }

  cones = current.traffic.street.cones
  if cones.nearest(spot, cone_reach) is some(index) { return :cone(cones.on_road[index]) }
  if work_at(spot, current, tool) is some(work) { return work }
  if roads.is_on_road(spot) { return :road }
  if truck.gap_to(spot) <= 0.0 { :truck } else { :nothing }
}

// A finished marking is just road to stand a cone on, unless a painter is picked to touch it up.
fn work_at(spot: Vector, current: Shift, tool: Tool) -> Target? {
  if tool == :cones or current.stage() != :working { return none }
  marking = try current.marking_near(spot, marking_reach)
  if tool is :painter(name) { return :job(marking, name) }
  match current.status(marking) {
    :unpainted | :wet_in_part(_) => :job(marking, current.crew.best_for(spot))
    :ordered(_) => :order(:paint(marking))
    :wet(_) | :dry => none
  }
}
