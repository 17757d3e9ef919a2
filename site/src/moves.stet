// The player's moves. Each changes the shift, and may answer with a sound or a notice.
import ./game
import ./notice
import ./rules/crew { Job }
import ./rules/painter { Name }
import ./rules/roads
import ./rules/target { Target }
import ./rules/vector { Vector }
import ./sound
import ./tools
import ./wording

pub fn click(clicked: Target, at: Vector) {
  match clicked {
    :cone(cone) => game.put_back_cone(cone)
    :job(job, name) => send(name, job)
    :order(job) => game.call_off(job)
    :road => put_cone(at, none)
    :truck | :nothing => {}
  }
}

pub fn drop(held: Target, at: Vector) {
  match held {
    :cone(cone) if roads.is_on_road(at) => put_cone(at, cone)
    :cone(cone) => game.put_back_cone(cone)
    :nothing => {}
    else => put_cone(at, none)
  }
}

// Moves the cone that stands at `from`. If none does, it takes one off the truck.
pub fn put_cone(spot: Vector, from: Vector?) {
  game.put_cone(spot, from) catch refusal {
    notice.show(wording.cone_refusal(refusal))
    return
  }

  sound.cone()
}

pub fn undo() {
  undone = game.undo() else return
  notice.show(wording.account_of(undone))
  if undone is :moved_back | :set_out_again(_, _) { sound.cone() }
}

// A refused order doesn't use up the pick.
fn send(name: Name, job: Job) {
  match job {
    :paint(marking) => game.send(name, marking)
    :scrub(square) => game.send_to_scrub(name, square) catch refusal {
      notice.show(wording.scrub_refusal(refusal))
      return
    }
  }

  sound.order()
  tools.use_up_pick()
}
