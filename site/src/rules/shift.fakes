// Helpers for tests that play a shift, in any file. No build includes them.
import random { Rng }
import ./helpers { next_to_move }

// The test fails if the shift is over first.
pub fn play_until(edit shift: Shift, is_time: fn(Shift) -> Bool) {
  while not is_time(shift) {
    expect not is_over(shift)
    _ = shift.advance()
  }
}

pub fn is_over(shift: Shift) -> Bool { shift.period() == :over }
pub fn has_no_orders(shift: Shift) -> Bool { shift.crew.orders.is_empty() }

// Leaves only this many ticks on the clock.
pub fn end_after(edit shift: Shift, ticks_left: u32) { shift.ends_at = shift.now + ticks_left }

pub fn with_everything_ordered(work_order: WorkOrder, seed: Int) -> Shift {
  var shift = Shift(work_order, seed)
  for i in 0..shift.plan.markings.size { shift.send(Name.all[i % 2], i) }

  shift
}

pub fn move_a_cone(edit shift: Shift, edit rng: Rng) {
  from = next_to_move(shift.traffic.street.cones, edit rng)
  loop {
    spot = Vector(1080.0 * rng.float(), 720.0 * rng.float())
    if shift.traffic.street.refusal(spot, from) is none { return shift.put_cone(spot, from) }
  }
}

pub fn resemblance(shift: Shift) -> Int { score.survey(shift.road, shift.plan).resemblance }
