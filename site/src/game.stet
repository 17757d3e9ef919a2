// The game's state, and the loop that moves it on.
import widgets/toasts
import ./rules/painter { Name }
import ./rules/shift { Shift }
import ./rules/street { Refusal }
import ./rules/ticks
import ./rules/vector { Vector }

// A hidden tab gets no frames, so a longer gap between two only counts as this many milliseconds.
const longest_frame = 250.0

pub var current = Shift(:sunday, Random.below(1_000_000))

// How far the picture is from the last tick to the next, from 0 to 1.
pub var tick_share = 0.0

task run {
  var last_frame = await Window.next_frame()
  loop {
    now = await Window.next_frame()
    @tick_share += min(now - last_frame, longest_frame) * F64(ticks.per_second) / 1000.0
    last_frame = now
    while @tick_share >= 1.0 {
      @tick_share -= 1.0
      @current.idle()
    }
  }
}

table excuse(refusal: Refusal) -> Str {
  :truck_is_empty  => "The truck is out of cones. Drag one over from somewhere that's dry."
  :off_the_road    => "Cones go on the road."
  :under_a_vehicle => "There's a vehicle in the way."
  :on_a_cone       => "There's a cone there already."
}

// The index of the cone at this spot. It's none if a driver has thrown that one back meanwhile.
pub fn cone_index(cone: Vector?) -> Int? {
  try @current.traffic.street.cones.on_road.find(try cone)
}

// Moves the cone that's at `from`, or else takes one off the truck.
pub fn put_cone(spot: Vector, from: Vector?) {
  moved = cone_index(from)
  @current.traffic.street.put_cone(spot, moved) catch refusal {
    toasts.show(excuse(refusal), duration: 3s)
  }
}

pub fn put_back_cone(cone: Vector) {
  if cone_index(cone) is some(index) { @current.traffic.street.put_back_cone(index) }
}

pub fn collect_cones() {
  while not @current.traffic.street.cones.on_road.is_empty() {
    @current.traffic.street.put_back_cone(0)
  }
}

pub fn send(name: Name, marking: Int) { @current.send(name, marking) }
pub fn call_off(marking: Int) { @current.crew.call_off(marking) }
pub fn label_of(marking: Int) -> Text { @current.plan.markings[marking].label() }
