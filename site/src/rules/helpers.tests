// Small helpers that the rules' tests share.
import random { Rng }
import ./cones { Cones }
import ./grid { Cell }
import ./pavement { Pavement, Pigment }
import ./plan
import ./roads { Arm }
import ./vector { Vector }
import ./water { Water }

pub fn cell(x: Int, y: Int) -> Cell { plan.cell_of(Vector(F64(x), F64(y))) }

pub fn loads(water: Water) -> (Int, Int, Int) { (water.left, water.set_aside, water.used) }

// Lays a dry band between two offsets, from the edge of the map to the intersection.
pub fn add_band(edit road: Pavement, color: Pigment, from: Int, to: Int, arm: Arm = :west) {
  for along in -arm.length().to_int_clamped()..-180 {
    for offset in from..to {
      spot = arm.point(F64(along) + 0.5, F64(offset) + 0.5)
      road.layers[Int(color)].set_depth(plan.cell_of(spot), pavement.fresh_depth)
    }
  }
}

// For a player who scatters cones. It's none while the truck has any, and then one from the road.
pub fn next_to_move(cones: Cones, edit rng: Rng) -> Vector? {
  if cones.on_truck == 0 { cones.on_road[rng.below(10)] } else { none }
}
