// The player's pointer: where it is, what it holds, and what happens when it lets go.
import ./game
import ./rules/gesture { Grip, Place, Pointer }
import ./rules/grid
import ./rules/painter { Name }
import ./rules/roads
import ./rules/score
import ./rules/squares { Square }
import ./rules/target { Target, Tool }
import ./rules/ticks
import ./rules/vector { Vector }

const scrubbing_advice =
  "Scrub is on. Squares with stray paint are outlined, and a click orders one."

pub var spot: Vector? = none
pub var grip: Grip? = none
pub var tool = Tool.usual

pub live is_scrubbing = @tool is :scrub(_)

// What scrubbing each square would add to the score. It's empty while Scrub is off.
pub var gains = Map<Square, F64>()

live second = game.current.now / ticks.per_second

// This reads the whole road, so it's done once a second. A pause could last longer than that.
task weigh_squares {
  restart on @is_scrubbing, @second, game.phase, game.current.crew.squares_scrubbed

  @gains = if @is_scrubbing { score.gains(game.current.road, game.current.plan) } else { Map() }
}

pub live pointed_at = if game.is_on_shift and @spot is some(spot) {
  target.at(spot, game.current, @tool)
} else {
  Target.nothing
}

// Picking the same painter again lets them go.
pub fn pick(name: Name) {
  @tool = @tool.with_pick(if @tool.picked() == name { none } else { name })
}

pub fn toggle_cones() {
  @tool = if @tool == :cones { :usual } else { :cones }

  // A press that began on chalk would still send a painter as it ended.
  if @tool == :cones { @grip = none }
}

pub fn toggle_scrub() {
  @tool = if @is_scrubbing { @tool.without_scrub() } else { :scrub(@tool.picked()) }
}

pub fn press(at: Place, pointer: Pointer, pointer_id: Int) {
  if @grip is not none { return }
  @spot = at.on_map
  held = target.at(at.on_map, game.current, @tool.without_scrub())
  @grip = Grip { pointer, pointer_id, from: at, held }
}

pub fn move(to: Place, pointer_id: Int) {
  if edit @grip is some(grip) {
    if grip.pointer_id != pointer_id { return }
    grip.move(to)

    // Unless a finger is dragging, it goes on pointing where it came down.
    if grip.pointer != :mouse and not grip.is_dragged() { return }
  }

  @spot = to.on_map
}

pub fn release(at: Place, pointer_id: Int) {
  ended = @grip else return
  if ended.pointer_id != pointer_id { return }
  @grip = none
  if not game.is_on_shift { return }
  match ended.release(at, game.current, @tool) {
    :click(clicked, spot) => click(clicked, spot)
    :drag(held, spot) => drop(held, spot)
    :swipe => {}
  }
}

task let_go_between_shifts {
  restart on game.is_on_shift

  (@grip, @tool) = (none, :usual)
}

pub fn undo() {
  game.undo()

  // Dropping a cone that's no longer where it was grabbed would take another off the truck.
  cone = @grip?.cone() else return
  if not game.current.traffic.street.cones.has(cone) { @grip = none }
}

pub fn withdraw() { (@spot, @grip) = (none, none) }

// The keyboard's pointer starts in the middle of the intersection.
pub fn nudge(step: Vector) {
  next = (@spot else roads.center) + step
  if @grip is none and grid.is_on_map(next) { @spot = next }
}

pub fn click_in_place() {
  if @spot is some(spot) { click(@pointed_at, spot) }
}

fn click(clicked: Target, at: Vector) {
  match clicked {
    :cone(cone) => game.put_back_cone(cone)
    :job(:paint(marking), name) => {
      game.send(name, marking)
      @tool = :usual
    }
    :job(:scrub(square), name) => if game.send_to_scrub(name, square) { @tool = :scrub(none) }
    :order(job) => game.call_off(job)
    :road => game.put_cone(at, none)
    :truck | :nothing => {}
  }
}

fn drop(held: Target, at: Vector) {
  match held {
    :cone(cone) if roads.is_on_road(at) => game.put_cone(at, cone)
    :cone(cone) => game.put_back_cone(cone)
    :nothing => {}
    else => game.put_cone(at, none)
  }
}

var is_time_to_suggest = false

task suggest_scrub {
  restart on game.has_had_bad_tracks

  @is_time_to_suggest = game.has_had_bad_tracks
  await sleep(10s)
  @is_time_to_suggest = false
}

live is_suggesting = @is_time_to_suggest and not @is_scrubbing and game.current.period() == :working

// The suggestion comes first, since a mouse is usually resting on something.
pub live hint: Text = match @pointed_at {
  _ if @is_suggesting => "Tire tracks are costing you points. Turn on Scrub to clean some up."
  :cone(_) => "Drag this cone to move it, or click to put it back on the truck."
  :job(:paint(marking), name) => "Click to send {name.label} to paint the {game.label_of(marking)}."
  :job(:scrub(square), name) => offer(square, name)
  :order(:paint(marking)) => "Click to call off the {game.label_of(marking)}."
  :order(:scrub(_)) => "Click to call off this square."
  :truck => "Drag a cone from the truck to the road."
  :road => advice() else "Click to set out a cone."
  :nothing =>
    advice() else "Click the road to set out a cone. Click a blue chalk outline to have it painted."
}

fn offer(square: Square, name: Name) -> Text {
  if game.current.crew.water.left == 0 { return "There's no water left for another square." }
  gain = @gains.get(square) else return scrubbing_advice
  "Click to send {name.label} to scrub this square, for {gain.to_fixed(1)} points."
}

fn advice() -> Text? {
  if not game.is_on_shift {
    return "The blue chalk outlines show what the work order calls for."
  }

  if @tool == :cones {
    return "Placing cones. Click the road to set one out, even on chalk."
  }

  if @is_scrubbing and game.current.period() == :working { return scrubbing_advice }
  if @is_scrubbing { return "Tools down. Turn off Scrub to set out cones." }
  if game.current.period() == :drying {
    return "Tools down. Keep guarding until the last paint is dry."
  }

  if @tool is :painter(name) {
    return "Click any marking for {name.label} to paint, even one that only needs touching up."
  }

  if game.current.is_all_done() {
    return "That's everything. Call the drone when you're ready."
  }

  none
}
