// A press on the road, from when a pointer comes down until it's let go, and what that stands for.
import ./shift { Shift }
import ./target { Target, Tool }
import ./vector { Vector }

// A mouse that moves less than this, in the map's pixels, makes a click.
const drag_threshold = 9.0

// A finger may slip by 14 of the screen's pixels. The rest allows for the browser's rounding.
const longest_slip = 14.01

// A phone keeps a moving finger for scrolling.
pub type Pointer = mouse | finger | finger_on_phone

// The map is drawn at many sizes, but a finger slips as far across the screen at any of them.
pub data Place { on_map: Vector, on_screen: Vector }

pub type Gesture = click(Target, Vector) | drag(Target, Vector) | swipe

// A cone that's being dragged stays where it was until it's dropped, so a drag that's interrupted
// changes nothing.
pub data Grip {
  pointer: Pointer,
  pointer_id: Int,
  from: Place,
  held: Target,
  has_strayed: Bool = false,
}

pub fn Grip.is_dragged(self) -> Bool { @has_strayed and @pointer != :finger_on_phone }

// The cone that the press began on, which may have left the road since.
pub fn Grip.cone(self) -> Vector? {
  if @held is :cone(cone) { cone } else { none }
}

spec fn Grip.slip(self, to: Place) -> F64 { @from.on_screen.distance_to(to.on_screen) }

pub fn Grip.move(edit self, to: Place) {
  // A finger has strayed once it has been more than 14 pixels away, and not before.
  claim if @pointer != :mouse and @slip(to) <= 14.0 { @has_strayed == old @has_strayed }
  claim if (@pointer != :mouse and @slip(to) >= 14.1) or old @has_strayed { @has_strayed }
  claim identical(self, Grip { ..old self, has_strayed: @has_strayed })

  is_far = match @pointer {
    :mouse => @from.on_map.distance_to(to.on_map) >= drag_threshold
    :finger | :finger_on_phone => @from.on_screen.distance_to(to.on_screen) > longest_slip
  }

  if is_far { @has_strayed = true }
}

// The rest of this file says what a press stands for. A toggle can change while one is held, and
// the two toggles differ:
// - Place cones counts as the press begins, as a picked painter does for a marking. Turning it on
//   ends the press, even a drag, since one that began on chalk would still send a painter.
// - Scrub counts as the press is let go, and never ends one. It makes no difference to a drag or to
//   a click on a cone, so `held` leaves it out.
pub fn Grip.new(
  pointer: Pointer,
  pointer_id: Int,
  from: Place,
  current: Shift,
  tool: Tool,
) -> Grip {
  Grip { pointer, pointer_id, from, held: target.at(from.on_map, current, tool.without_scrub()) }
}

pub fn is_ended_by_switch_to(tool: Tool) -> Bool { tool == :cones }

pub fn Grip.release(self, at: Place, current: Shift, tool: Tool) -> Gesture {
  // A finger that stayed near is a tap on its first spot. On a phone, any other is a swipe.
  claim if @pointer != :mouse and not @has_strayed {
    result is :click(_, spot) and identical(spot, @from.on_map)
  }

  claim (result is :swipe) == (@pointer == :finger_on_phone and @has_strayed)
  claim (result is :click(_, _)) == not @has_strayed

  // With Scrub on, no click or tap sets out a cone or orders paint, whatever was on as it began.
  claim if tool is :scrub(_) and result is :click(clicked, _) {
    clicked is not (:road | :job(:paint(_), _) | :order(:paint(_)))
  }

  if @is_dragged() { return :drag(@held, at.on_map) }
  if @has_strayed { return :swipe }
  spot = if @pointer == :mouse { at.on_map } else { @from.on_map }
  if tool is :scrub(_) and @held is not :cone(_) {
    return :click(target.at(@from.on_map, current, tool), spot)
  }

  :click(@held, spot)
}
