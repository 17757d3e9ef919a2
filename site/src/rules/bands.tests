import ./pavement { Pavement, Pigment }
import ./plan
import ./roads { Arm }

// Lays a dry band between two offsets, from the edge of the map to the intersection.
pub fn add_band(edit road: Pavement, color: Pigment, from: Int, to: Int, arm: Arm = :west) {
  for along in -arm.length().to_int_clamped()..-180 {
    for offset in from..to {
      cell = plan.cell_of(arm.point(F64(along) + 0.5, F64(offset) + 0.5))
      road.layers[Int(color)].set_depth(cell, pavement.fresh_depth)
    }
  }
}
