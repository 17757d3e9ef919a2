import random
import ./shift { Shift, play_until }

// No vehicle drives on the middle of the road, where these are.
const a = Vector(900.0, 360.0)
const b = Vector(950.0, 360.0)
const c = Vector(1000.0, 360.0)

// This is in the way of the traffic that leaves by the east arm.
const in_lane = Vector(1040.0, 418.0)

fn cones_of(shift: Shift) -> List<Vector> {
  shift.traffic.street.cones.on_road.sorted_by(cone => (cone.x, cone.y))
}

fn with_cones(spots: [Vector]) -> Shift {
  var shift = Shift(:sunday, 1)
  for spot in spots { shift.put_cone(spot, none) }

  shift
}

fn has_vehicle_on(shift: Shift, spot: Vector) -> Bool {
  shift.traffic.street.vehicles.any(own => not street.is_clear(own.pose.body, spot))
}

test "each kind of change is taken back in turn, as far as the start of the shift" {
  var shift = with_cones([a, b, c])
  west = Vector(850.0, 360.0)
  shift.put_cone(west, a)
  shift.put_back_cone(b)
  shift.collect_cones()
  expect shift.undo() == :set_out_again(2, 0) and cones_of(shift) == [west, c]
  expect shift.undo() == :set_out_again(1, 0) and cones_of(shift) == [west, b, c]
  expect shift.undo() == :moved_back and cones_of(shift) == [a, b, c]
  expect shift.undo() == :put_back and cones_of(shift) == [a, b]
  for _ in 0..2 { expect shift.undo() == :put_back }
  expect shift.undo() is none and cones_of(shift) == []
}

test "a refusal, a move to the same spot and collecting no cones aren't changes" {
  var shift = with_cones([])
  shift.collect_cones()
  shift.put_cone(a, none)
  expect shift.put_cone(Vector(800.0, 100.0), none) fails :off_the_road
  expect shift.put_cone(a, none) fails :on_a_cone
  expect shift.put_cone(shift.traffic.street.vehicles[0].pose.body.center, a) fails _
  shift.put_cone(a, a)
  expect shift.undo() == :put_back and shift.undo() is none
}

test "a cone that has left the road can't be put back, and moving it sets out another" {
  var shift = with_cones([a])
  shift.put_back_cone(b)
  shift.put_cone(c, b)
  expect shift.history.changes == [:set_out(a), :set_out(c)] and cones_of(shift) == [a, c]
}

test "a cone that was nudged goes back, though its two spots overlap" {
  var shift = with_cones([a])
  shift.put_cone(a + Vector(3.0, 0.0), a)
  expect shift.undo() == :moved_back and cones_of(shift) == [a]
}

test "a cone waits to go back until a vehicle has left its spot, and earlier changes wait too" {
  var shift = with_cones([a, in_lane])
  if each(false, true) { shift.put_cone(b, in_lane) } else { shift.put_back_cone(in_lane) }
  play_until(edit shift, later => has_vehicle_on(later, in_lane))
  earlier = cones_of(shift)
  for _ in 0..2 {
    expect shift.undo() == :blocked and cones_of(shift) == earlier
  }

  play_until(edit shift, later => not has_vehicle_on(later, in_lane))
  expect shift.undo() != :blocked and cones_of(shift) == [a, in_lane]
}

test "collected cones whose spots are clear return at once, and the rest at a later press" {
  var shift = with_cones([a, in_lane, b])
  shift.collect_cones()
  play_until(edit shift, later => has_vehicle_on(later, in_lane))
  expect shift.undo() == :set_out_again(2, 1) and cones_of(shift) == [a, b]
  expect shift.undo() == :blocked and cones_of(shift) == [a, b]
  play_until(edit shift, later => not has_vehicle_on(later, in_lane))
  expect shift.undo() == :set_out_again(1, 0) and cones_of(shift) == [a, b, in_lane]
  expect shift.undo() == :put_back and cones_of(shift) == [a, in_lane]
}

// With a cone at `in_lane`, these close the road, and a driver throws that one.
const gateposts = [Vector(1040.0, 378.0), Vector(1040.0, 455.0)]

test "undoing a cone that a driver has thrown takes no other cone" {
  var shift = with_cones([gateposts[0], gateposts[1], in_lane])
  play_until(edit shift, later => cones_of(later).size == 2)
  expect shift.undo() == :already_thrown and cones_of(shift) == gateposts
  expect shift.undo() == :put_back and cones_of(shift) == [gateposts[0]]
}

test "a cone that was moved and then thrown goes from the truck to where it stood" {
  var shift = with_cones([gateposts[0], gateposts[1], a])
  shift.put_cone(in_lane, a)
  play_until(edit shift, later => cones_of(later).size == 2)
  expect shift.undo() == :moved_back and cones_of(shift) == [a, gateposts[0], gateposts[1]]
  expect shift.undo() == :put_back and cones_of(shift) == gateposts
}

// Makes one of the player's moves, which may be refused. Its spots lie across the east arm, so
// close together that they're often reused, or too near another cone.
fn slip(edit shift: Shift, edit rng: random.Rng) {
  spot = Vector(1000.0 + 10.0 * F64(rng.below(3)), 240.0 + 20.0 * F64(rng.below(13)))
  out = shift.traffic.street.cones.on_road
  match rng.below(20) {
    0 => shift.collect_cones()
    1..=2 if out.size > 0 => shift.put_back_cone(out[rng.below(out.size)])
    3..=7 if out.size > 0 => shift.put_cone(spot, out[rng.below(out.size)]) catch _ {}
    else => shift.put_cone(spot, none) catch _ {}
  }
}

test "while paused, Undo steps back through each layout that the cones have had" {
  set_time_limit(2m)
  var rng = random.new(each(1..=10)), shift = with_cones([]), layouts = List<List<Vector>>()
  for _ in 0..500 {
    layout = cones_of(shift)
    if rng.chance(0.35) {
      earlier = layouts.pop()
      expect (shift.undo() is none) == (earlier is none)
      expect cones_of(shift) == (earlier else [])
    } else {
      slip(edit shift, edit rng)
      if cones_of(shift) != layout { layouts.push(layout) }
    }
  }
}

test "in traffic, whatever is thrown or blocked, undoing everything clears the road" {
  set_time_limit(2m)
  var outcomes = List<Undone>()
  for seed in 1..=5 {
    var rng = random.new(seed), shift = Shift(:rush, seed)
    for step in 0..5000 {
      if step >= 300 and shift.history.changes.is_empty() { break }
      if step < 300 and rng.chance(0.7) {
        slip(edit shift, edit rng)
      } else if shift.undo() is some(undone) {
        outcomes.push(undone)
      }

      for _ in 0..10 { _ = shift.advance() }
    }

    expect shift.undo() is none and shift.traffic.street.cones.on_truck == 10
  }

  // The runs did meet the hard cases.
  expect outcomes.has(:blocked) and outcomes.has(:already_thrown)
  expect outcomes.any(undone => undone is :set_out_again(_, 1))
}
