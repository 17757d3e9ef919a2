// What the player is pointing at, which decides what a click does.
import ./roads
import ./shift { Shift }
import ./stencil { Bounds }
import ./vector { Vector }

pub const truck = Bounds { low: Vector(176.0, 534.0), high: Vector(356.0, 600.0) }

const cone_reach = 15.0

// A cone is known by its place, since its index changes when a driver throws another one back.
pub type Target = cone(Vector) | truck | road | nothing

pub fn at(spot: Vector, current: Shift) -> Target {
  cones = current.traffic.street.cones
  if cones.nearest(spot, cone_reach) is some(index) { return :cone(cones.on_road[index]) }
  if roads.is_on_road(spot) { :road } else if truck.gap_to(spot) <= 0.0 { :truck } else { :nothing }
}
