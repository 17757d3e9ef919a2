// What the player has done with the cones, and how to take it back.
import ./street
import ./traffic { Traffic }
import ./vector { Vector }

// Collect all is one change that puts back several.
pub type Change = set_out(Vector) | moved(from: Vector, to: Vector) | put_back(List<Vector>)

// A change that leaves the cones as they were doesn't count.
fn Change.is_real(self) -> Bool {
  match self {
    :set_out(_) => true
    :moved(from, to) => from != to
    :put_back(spots) => not spots.is_empty()
  }
}

// What came of an undo. A cone is blocked if a vehicle is on the spot that it would return to.
pub type Undone =
  | put_back
  | already_thrown
  | moved_back
  | set_out_again(count: Int, blocked: Int)
  | blocked

// The changes that haven't been undone, with the latest last.
pub type History { pub readonly changes: List<Change> = [] }
  claim every change in @changes { change.is_real() }

pub fn History.new() -> History { History {} }

pub fn History.record(edit self, take change: Change) {
  if change.is_real() { @changes.push(change) }
}

// Takes back the latest change, if there is one. Whatever part of it is blocked stays the latest.
pub fn History.undo(edit self, edit traffic: Traffic) -> Undone? {
  spec was = on_road(old traffic)
  spec latest = (old @changes).last()
  claim traffic.differs_only_in_cones(old traffic)
  claim (result is none) == (latest is none)

  // The change is used up unless a cone was blocked, and the earlier ones are all kept.
  claim match result {
    none | some(:blocked) => identical(@changes, old @changes) and identical(on_road(traffic), was)
    some(:set_out_again(_, blocked)) if blocked > 0 => @changes.size == old @changes.size
      and identical(@changes[..@changes.size - 1], (old @changes)[..@changes.size - 1])
    else => identical(@changes, (old @changes)[..old @changes.size - 1])
  }

  // A cone that was set out leaves the road, if it's still there, and no other does.
  claim if latest is some(:set_out(spot)) {
    identical(
      on_road(traffic),
      if was.find(spot) is some(index) { was.without(index) } else { was },
    )
  }

  // A cone that was moved goes back, unless a vehicle is on its old spot.
  claim if latest is some(:moved(from, _)) { (result == :blocked) == is_covered(from, old traffic) }
  claim if latest is some(:moved(from, to)) and result != :blocked {
    identical(
      on_road(traffic),
      if was.find(to) is some(index) { was.with_item_at(index, from) } else { was + [from] },
    )
  }

  // Each cone that was put back returns, unless a vehicle is on its spot, and then it's remembered.
  claim if latest is some(:put_back(spots)) {
    waiting = spots.filter(spot => is_covered(spot, old traffic))
    identical(on_road(traffic), was + spots.filter(spot => not is_covered(spot, old traffic)))
      and (waiting.is_empty()
        or @changes.last() is some(:put_back(kept)) and identical(kept, waiting))
  }

  match try @changes.pop() {
    :set_out(spot) => if traffic.put_back_cone(spot) { :put_back } else { :already_thrown }
    :moved(from, to) => {
      // If a driver has thrown the cone, it comes from the truck.
      if return_cone(edit traffic, from, to) { return :moved_back }
      @changes.push(:moved(from, to))
      :blocked
    }
    :put_back(spots) => {
      var waiting = List<Vector>()
      for at, spot in spots {
        invariant traffic.differs_only_in_cones(old traffic)
        invariant identical(waiting, spots[..at].filter(cone => is_covered(cone, old traffic)))
        invariant identical(
          on_road(traffic),
          was + spots[..at].filter(cone => not is_covered(cone, old traffic)),
        )

        if not return_cone(edit traffic, spot, none) { waiting.push(spot) }
      }

      (count, blocked) = (spots.size - waiting.size, waiting.size)
      @record(:put_back(waiting))
      if count == 0 { :blocked } else { :set_out_again(count, blocked) }
    }
  }
}

spec fn on_road(traffic: Traffic) -> [Vector] { traffic.street.cones.on_road }

spec fn is_covered(spot: Vector, traffic: Traffic) -> Bool {
  traffic.street.vehicles.any(own => not street.is_clear(own.pose.body, spot))
}

// Returns false if a vehicle is in the way. Nothing else can be: every later change has been
// undone, so the only cones on the road are ones that stood there beside this one.
fn return_cone(edit traffic: Traffic, spot: Vector, from: Vector?) -> Bool {
  traffic.put_cone(spot, from) catch refusal {
    if refusal != :under_a_vehicle { panic("the cone stood here before") }
    return false
  }

  true
}
