// What the player has done with the cones, and how to take it back.
import ./traffic { Traffic }
import ./vector { Vector }

// A cone is known by its place. Collect all is one change that puts back several.
pub type Change = set_out(Vector) | moved(from: Vector, to: Vector) | put_back(List<Vector>)

// What came of an undo. A cone is blocked if a vehicle is on the spot that it would return to.
pub type Undone =
  | put_back
  | already_thrown
  | moved_back
  | set_out_again(count: Int, blocked: Int)
  | blocked

// The changes that haven't been undone, with the latest last.
pub type History { pub readonly changes: List<Change> = [] }

pub fn History.new() -> History { History {} }

// A change that left the cones as they were isn't kept.
pub fn History.record(edit self, take change: Change) {
  is_real = match change {
    :set_out(_) => true
    :moved(from, to) => from != to
    :put_back(spots) => not spots.is_empty()
  }

  if is_real { @changes.push(change) }
}

// Takes back the latest change, if there is one. Whatever part of it is blocked stays the latest.
pub fn History.undo(edit self, edit traffic: Traffic) -> Undone? {
  match try @changes.pop() {
    :set_out(spot) => {
      index = traffic.street.cones.on_road.find(spot) else return :already_thrown
      traffic.put_back_cone(index)
      :put_back
    }
    :moved(from, to) => {
      // If a driver has thrown the cone, it comes from the truck.
      moved = traffic.street.cones.on_road.find(to)
      if return_cone(edit traffic, from, moved) { return :moved_back }
      @changes.push(:moved(from, to))
      :blocked
    }
    :put_back(spots) => {
      var waiting = List<Vector>()
      for spot in spots {
        if not return_cone(edit traffic, spot, none) { waiting.push(spot) }
      }

      (count, blocked) = (spots.size - waiting.size, waiting.size)
      @record(:put_back(waiting))
      if count == 0 { :blocked } else { :set_out_again(count, blocked) }
    }
  }
}

// Returns false if a vehicle is in the way. Nothing else can be: every later change has been
// undone, so the only cones on the road are ones that stood there beside this one.
fn return_cone(edit traffic: Traffic, spot: Vector, moved: Int?) -> Bool {
  traffic.put_cone(spot, moved) catch refusal {
    if refusal != :under_a_vehicle { panic("the cone stood here before") }
    return false
  }

  true
}
