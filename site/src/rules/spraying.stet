// A marking is sprayed a few points to a tick, from one end to the other, so the painter can walk
// along with them.
import ./grid
import ./painter { Painter }
import ./pavement { Pavement, pigment_count }
import ./plan { Marking }
import ./vehicle { Vehicle }

const cells_a_tick = 16

// How far one marking has got. `sprayed` counts the points of the coat that's under way.
pub data Progress { sprayed: Int = 0, has_full_coat: Bool = false, dries_at: u32 = 0 }

// A first coat goes on later from where it stopped, but the next touch-up starts afresh.
pub fn Progress.call_off(edit self) {
  if @has_full_coat { @sprayed = 0 }
}

// Does a tick's work on a marking, and returns true if that finishes its coat.
pub fn spray(
  edit worker: Painter,
  marking: Marking,
  edit done: Progress,
  vehicles: [Vehicle],
  edit road: Pavement,
  now: u32,
) -> Bool {
  // A painter only sprays inside the marking, and in its color.
  claim before Pavement.coat(_, cell, pigment, _) {
    pigment == marking.pattern.pigment
      and any point in marking.points { grid.cell_at(point) == cell }
  }

  claim every pigment in 0..pigment_count {
    pigment == Int(marking.pattern.pigment)
      or identical(road.layers[pigment], (old road).layers[pigment])
  }

  // No point is counted without a fresh coat, and the coat isn't finished before its last one.
  claim every index in old done.sprayed..(if result { marking.points.size } else { done.sprayed }) {
    plan.depth_at(road, marking.points[index], marking.pattern.pigment) == pavement.fresh_depth
  }

  claim if result { done.sprayed == 0 and done.has_full_coat }

  next = marking.points[done.sprayed]
  worker.walk_up_to(next, vehicles)
  for point in marking.points[done.sprayed..min(done.sprayed + cells_a_tick, marking.points.size)] {
    if painter.is_covered(point, vehicles) or not worker.can_reach(point) { break }
    road.coat(plan.cell_of(point), marking.pattern.pigment, now)
    done.sprayed += 1
    done.dries_at = now + pavement.drying_time
    worker.activity = :spraying
  }

  if worker.activity == :spraying { worker.face(next - worker.position) }
  if done.sprayed < marking.points.size { return false }
  (done.sprayed, done.has_full_coat) = (0, true)
  true
}
