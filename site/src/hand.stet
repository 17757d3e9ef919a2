// The player's pointer: where it is, what it holds, and what happens when it lets go.
import ./game
import ./moves
import ./rules/gesture { Grip, Place, Pointer }
import ./rules/grid
import ./rules/roads
import ./rules/target { Target, Tool }
import ./rules/vector { Vector }
import ./tools

pub var spot: Vector? = none
pub var grip: Grip? = none

pub live pointed_at = if game.is_on_shift and @spot is some(spot) {
  target.at(spot, game.current, tools.chosen)
} else {
  Target.nothing
}

pub fn press(at: Place, pointer: Pointer, pointer_id: Int) {
  if @grip is not none { return }
  @spot = at.on_map
  @grip = Grip(pointer, pointer_id, at, game.current, tools.chosen)
}

pub fn move(to: Place, pointer_id: Int) {
  if edit @grip is some(grip) {
    if grip.pointer_id != pointer_id { return }
    grip.move(to)

    // Unless a finger is dragging, it goes on pointing where it came down.
    if grip.pointer != :mouse and not grip.is_dragged() { return }
  }

  @spot = to.on_map
}

pub fn follow_switch_to(tool: Tool) {
  if gesture.is_ended_by_switch_to(tool) { @grip = none }
}

pub fn release(at: Place, pointer_id: Int) {
  ended = @grip else return
  if ended.pointer_id != pointer_id { return }
  @grip = none
  if not game.is_on_shift { return }
  match ended.release(at, game.current, tools.chosen) {
    :click(clicked, spot) => moves.click(clicked, spot)
    :drag(held, spot) => moves.drop(held, spot)
    :swipe => {}
  }
}

task let_go_between_shifts {
  restart on game.is_on_shift

  @grip = none
}

pub fn undo() {
  moves.undo()

  // Dropping a cone that's no longer where it was grabbed would take another off the truck.
  cone = @grip?.cone() else return
  if not game.current.traffic.street.cones.has(cone) { @grip = none }
}

pub fn withdraw() { (@spot, @grip) = (none, none) }

// The keyboard's pointer starts in the middle of the intersection.
pub fn nudge(step: Vector) {
  next = (@spot else roads.center) + step
  if @grip is none and grid.is_on_map(next) { @spot = next }
}

pub fn click_in_place() {
  if @spot is some(spot) { moves.click(@pointed_at, spot) }
}
