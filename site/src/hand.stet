// The player's pointer: where it is, what it holds, and what happens when it lets go.
import ./game
import ./rules/grid
import ./rules/painter { Name }
import ./rules/roads
import ./rules/target { Target }
import ./rules/vector { Vector }

// A press that moves less than this is a click.
const drag_threshold = 9.0

// A cone that's being dragged stays where it was until it's dropped, so a drag that's interrupted
// changes nothing.
pub data Grip { from: Vector, held: Target, pointer_id: Int, is_dragged: Bool = false }

pub var spot: Vector? = none
pub var grip: Grip? = none

// The painter who's been picked for the next job.
pub var chosen: Name? = none

pub live pointed_at = if game.is_on_shift and @spot is some(spot) {
  target.at(spot, game.current, @chosen)
} else {
  Target.nothing
}

// Picking the same painter again lets them go.
pub fn choose(name: Name) {
  @chosen = if @chosen == name { none } else { name }
}

pub fn press(at: Vector, pointer_id: Int) {
  if @grip is not none { return }
  @spot = at
  @grip = Grip { from: at, held: @pointed_at, pointer_id }
}

pub fn move(to: Vector, pointer_id: Int) {
  if edit @grip is some(grip) {
    if grip.pointer_id != pointer_id { return }
    if grip.from.distance_to(to) >= drag_threshold { grip.is_dragged = true }
  }

  @spot = to
}

pub fn release(at: Vector, pointer_id: Int) {
  ended = @grip else return
  if ended.pointer_id != pointer_id { return }
  @grip = none
  if not game.is_on_shift { return }
  if ended.is_dragged { drop(ended.held, at) } else { click(ended.held, at) }
}

task let_go_between_shifts {
  restart on game.is_on_shift

  (@grip, @chosen) = (none, none)
}

pub fn withdraw() { (@spot, @grip) = (none, none) }

// The keyboard's pointer starts in the middle of the intersection.
pub fn nudge(step: Vector) {
  next = (@spot else roads.center) + step
  if @grip is none and grid.is_on_map(next) { @spot = next }
}

pub fn click_in_place() {
  if @spot is some(spot) { click(@pointed_at, spot) }
}

fn click(clicked: Target, at: Vector) {
  match clicked {
    :cone(cone) => game.put_back_cone(cone)
    :job(marking, name) => {
      game.send(name, marking)
      @chosen = none
    }
    :order(marking) => game.call_off(marking)
    :road => game.put_cone(at, none)
    :truck | :nothing => {}
  }
}

fn drop(held: Target, at: Vector) {
  match held {
    :cone(cone) if roads.is_on_road(at) => game.put_cone(at, cone)
    :cone(cone) => game.put_back_cone(cone)
    :nothing => {}
    else => game.put_cone(at, none)
  }
}

pub live hint: Text = match @pointed_at {
  :cone(_) => "Drag this cone to move it, or click to put it back on the truck."
  :job(marking, name) => "Click to send {name.label} to paint the {game.label_of(marking)}."
  :order(marking) => "Click to call off the {game.label_of(marking)}."
  :truck => "Drag a cone from the truck to the road."
  :road => advice() else "Click to set out a cone."
  :nothing =>
    advice() else "Click the road to set out a cone. Click a blue chalk outline to have it painted."
}

fn advice() -> Text? {
  if not game.is_on_shift {
    return "The blue chalk outlines show what the work order calls for."
  }

  if game.current.stage() == :drying {
    return "Tools down. Keep guarding until the last paint is dry."
  }

  if @chosen is some(name) {
    return "Click any marking for {name.label} to paint, even one that only needs touching up."
  }

  if game.current.is_all_painted() {
    return "That's everything. Call the drone when you're ready."
  }

  none
}
