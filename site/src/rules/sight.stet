// What a driver makes of the paint ahead. Only the pavement is read here, and never the plan, so a
// tire track is as good a line as any.
import ./grid
import ./pavement { Pavement, Pigment }
import ./roads { Arm, Route, Turn }
import ./stencil
import ./vector { Vector }

// Anything broader than this is an arrow, a stripe or a smear, and not a line.
const broadest_line = 7.0

// Two lines make a lane if they're this far apart.
const narrowest_lane = 19.0
const widest_lane = 56.0

// How far a driver keeps from a line that has no partner.
const half_lane = 23.0

// A run of paint across the road. `edge` is the offset of its left side, which is at `spot`.
pub data Streak { edge: F64, width: F64, color: Pigment, spot: Vector }

fn Streak.middle(self) -> F64 { @edge + @width / 2.0 }

// `guide` and `other_guide` are on the paint that marks it. They're the same if one streak does.
pub data Lane { middle: F64, guide: Vector, other_guide: Vector }

fn lane_by(streak: Streak, middle: F64) -> Lane {
  Lane { middle, guide: streak.spot, other_guide: streak.spot }
}

pub fn color_seen(road: Pavement, point: Vector) -> Pigment? {
  road.color_at(try grid.cell_at(point))
}

pub fn is_painted(road: Pavement, point: Vector) -> Bool { color_seen(road, point) is not none }

pub fn Lane.is_marked_on(self, road: Pavement) -> Bool {
  is_painted(road, @guide) and is_painted(road, @other_guide)
}

// The paint on one row across the driver's side of the road, from left to right.
fn streaks_across(road: Pavement, route: Route, along: F64) -> List<Streak> {
  claim every streak in result { is_painted(road, streak.spot) }

  origin = route.point(along, 0.0)
  right = route.point(along, 1.0) - origin
  var streaks = List<Streak>(), last_color: Pigment? = none
  for offset in -6..112 {
    spot = origin + right * (F64(offset) + 0.5)
    seen = color_seen(road, spot)
    if seen is some(color) {
      if seen != last_color {
        streaks.push(Streak { edge: F64(offset), width: 0.0, color, spot })
      }

      streaks[streaks.size - 1].width += 1.0
    }

    last_color = seen
  }

  streaks
}

// The streaks that run along the road, and so are in two rows running. Dashes have gaps, so the
// driver goes by the row that shows the most.
fn streaks_ahead(road: Pavement, route: Route, along: F64) -> List<Streak> {
  claim every streak in result { is_painted(road, streak.spot) }

  // A driver who isn't on the map yet looks at its edge.
  start = max(along + 20.0, 0.5 - route.arm.length())
  var most = List<Streak>(), near = streaks_across(road, route, start)
  for row in 1..5 {
    far = streaks_across(road, route, start + 8.0 * F64(row))
    running = near.filter(streak => far.any(next => continues(streak, next)))
    if running.size > most.size { most = running }
    near = far
  }

  most
}

fn continues(near: Streak, far: Streak) -> Bool {
  (near.edge - far.edge).abs() <= 5.0 and (near.width - far.width).abs() <= 2.0
}

// The near side of a bike lane counts as a line.
fn lines_ahead(road: Pavement, route: Route, along: F64) -> List<Streak> {
  claim every line in result { is_painted(road, line.spot) }

  var lines = List<Streak>()
  for streak in streaks_ahead(road, route, along) {
    if streak.width <= broadest_line {
      lines.push(streak)
    } else if streak.color == :green {
      lines.push(Streak { ..streak, width: 0.0 })
    }
  }

  lines
}

// The lanes that a motorist can make out.
pub fn lanes_ahead(road: Pavement, route: Route, along: F64) -> List<Lane> {
  claim every lane in result { lane.is_marked_on(road) }

  lines = lines_ahead(road, route, along)
  var lanes = List<Lane>()
  for i, line in lines {
    invariant every lane in lanes { lane.is_marked_on(road) }

    here = line.middle()
    if i == 0 or here - lines[i - 1].middle() > widest_lane {
      lanes.push(lane_by(line, here - half_lane))
    }

    if lane_right_of(line, lines.get(i + 1)) is some(lane) { lanes.push(lane) }
  }

  lanes.filter(lane => 0.0 < lane.middle < roads.half_width)
}

fn lane_right_of(line: Streak, next_line: Streak?) -> Lane? {
  lone_lane = lane_by(line, line.middle() + half_lane)
  next = next_line else return lone_lane
  gap = next.middle() - line.middle()
  if gap > widest_lane { return lone_lane }
  if gap < narrowest_lane { return none }
  Lane { middle: line.middle() + gap / 2.0, guide: line.spot, other_guide: next.spot }
}

// A cyclist takes any green streak for a bike lane.
pub fn bike_lanes_ahead(road: Pavement, route: Route, along: F64) -> List<Lane> {
  claim every lane in result { lane.is_marked_on(road) }

  green = streaks_ahead(road, route, along).filter(streak => streak.color == :green)
  green.map(streak => lane_by(streak, streak.middle()))
}

// The turn that an arrow near this offset allows. It's `:straight` if none can be read.
pub fn arrow_at(road: Pavement, arm: Arm, offset: F64) -> Turn {
  for shift in -7..=7 {
    middle = offset + 2.0 * F64(shift)
    if looks_like_arrow(road, arm, middle, -1.0) { return :left }
    if looks_like_arrow(road, arm, middle, 1.0) { return :right }
  }

  :straight
}

// It needs a white shaft and branch, and a gap on each side of the branch.
fn looks_like_arrow(road: Pavement, arm: Arm, middle: F64, side: F64) -> Bool {
  [
    (6.0, -6.0, true), (40.0, -6.0, true), (16.0, 1.0, true), (16.0, 9.0, true), (6.0, 1.0, false),
    (28.0, 1.0, false),
  ].all(((ahead, aside, is_white)) => {
    point = arm.point(stencil.arrow_tail + ahead, middle + aside * side)
    (color_seen(road, point) == :white) == is_white
  })
}
