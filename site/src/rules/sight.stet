// What a driver makes of the paint ahead. Only the pavement is read here, and never the plan, so a
// tire track is as good a line as any.
import ./paint_ahead { Streak, row_along, row_count, streaks_ahead }
import ./pavement { Pavement, color_seen, is_painted }
import ./roads { Arm, Route, Turn }
import ./stencil

// Anything broader than this is an arrow, a stripe or a smear, and not a line.
const broadest_line = 7

// Two lines make a lane if they're this far apart.
const narrowest_lane = 19.0
const widest_lane = 56.0

// How far a driver keeps from a line that has no partner.
const half_lane = 23.0

// The near side of a bike lane counts as a line.
fn is_line(streak: Streak) -> Bool { streak.width <= broadest_line or streak.color == :green }

fn offset_of(line: Streak) -> F64 {
  if line.width <= broadest_line { line.middle() } else { F64(line.edge) }
}

// `guide` and `other_guide` are the paint that marks it. They're the same if one streak does.
pub data Lane { middle: F64, guide: Streak, other_guide: Streak }

fn lane_by(streak: Streak, middle: F64) -> Lane {
  Lane { middle, guide: streak, other_guide: streak }
}

pub fn Lane.is_marked_on(self, road: Pavement) -> Bool {
  is_painted(road, @guide.spot) and is_painted(road, @other_guide.spot)
}

// Both of the lane's guides lie on one of the rows that a driver at `along` looks at.
pub spec fn Lane.is_painted_ahead(self, road: Pavement, route: Route, along: F64) -> Bool {
  any row in 0..row_count {
    there = row_along(route, along, row)
    @guide.lies_on(road, route, there) and @other_guide.lies_on(road, route, there)
  }
}

// A motorist's lane is midway between two lines, or else half a lane to the side of one.
pub spec fn Lane.is_placed_by_lines(self) -> Bool {
  (left, right) = (line_at(@guide), line_at(@other_guide))
  is_placed = if identical(@guide, @other_guide) {
    identical(@middle, left - half_lane) or identical(@middle, left + half_lane)
  } else {
    narrowest_lane <= right - left <= widest_lane and @middle.is_near((left + right) / 2.0, 0.001)
  }

  counts_as_line(@guide) and counts_as_line(@other_guide) and is_placed
}

pub spec fn Lane.is_centered_on_green(self) -> Bool {
  @guide.color == :green and identical(@middle, F64(@guide.edge) + F64(@guide.width) / 2.0)
}

// The claims use these two in place of the code's own, so that one slip can't change both.
spec fn counts_as_line(streak: Streak) -> Bool {
  streak.width <= broadest_line or streak.color == :green
}

spec fn line_at(streak: Streak) -> F64 {
  edge = F64(streak.edge)
  if streak.width > broadest_line { edge } else { edge + F64(streak.width) / 2.0 }
}

// The lanes that a motorist can make out.
pub fn lanes_ahead(road: Pavement, route: Route, along: F64) -> List<Lane> {
  claim every lane in result {
    lane.is_painted_ahead(road, route, along) and lane.is_placed_by_lines()
  }

  claim misses_no_lane(result, streaks_ahead(road, route, along).filter(counts_as_line))

  lanes_by(streaks_ahead(road, route, along).filter(is_line))
}

// There's a lane in each gap that's a lane's width, and one beside each line that has more room
// than that, unless it would be off the driver's side of the road.
spec fn misses_no_lane(lanes: [Lane], lines: [Streak]) -> Bool {
  every i in 0..lines.size { has_lanes_beside(lanes, lines, i) }
}

spec fn has_lanes_beside(lanes: [Lane], lines: [Streak], i: Int) -> Bool {
  here = line_at(lines[i])
  has_left = if i == 0 or here - line_at(lines[i - 1]) > widest_lane {
    has_lane_at(lanes, here - half_lane)
  } else {
    true
  }

  has_right = if i + 1 == lines.size or line_at(lines[i + 1]) - here > widest_lane {
    has_lane_at(lanes, here + half_lane)
  } else {
    gap = line_at(lines[i + 1]) - here
    gap < narrowest_lane or has_lane_at(lanes, here + gap / 2.0)
  }

  has_left and has_right
}

spec fn has_lane_at(lanes: [Lane], middle: F64) -> Bool {
  not 0.0 < middle < roads.half_width or any lane in lanes { identical(lane.middle, middle) }
}

spec fn Lane.is_by_some_of(self, lines: [Streak]) -> Bool {
  @is_placed_by_lines()
    and (any line in lines { identical(line, @guide) })
    and any line in lines { identical(line, @other_guide) }
}

fn lanes_by(lines: [Streak]) -> List<Lane> {
  proved require every line in lines { counts_as_line(line) }
  claim every lane in result { lane.is_by_some_of(lines) }
  claim misses_no_lane(result, lines)

  var lanes = List<Lane>()
  for i, line in lines {
    invariant every lane in lanes { lane.is_by_some_of(lines) }
    invariant every done in 0..i { has_lanes_beside(lanes, lines, done) }

    here = offset_of(line)
    if i == 0 or here - offset_of(lines[i - 1]) > widest_lane {
      lanes.push(lane_by(line, here - half_lane))
    }

    if lane_right_of(line, lines.get(i + 1)) is some(lane) { lanes.push(lane) }
  }

  lanes.filter(lane => 0.0 < lane.middle < roads.half_width)
}

fn lane_right_of(line: Streak, next_line: Streak?) -> Lane? {
  proved require counts_as_line(line) and if next_line is some(next) { counts_as_line(next) }
  claim if result is some(lane) { lane.is_placed_by_lines() }

  lone_lane = lane_by(line, offset_of(line) + half_lane)
  next = next_line else return lone_lane
  gap = offset_of(next) - offset_of(line)
  if gap > widest_lane { return lone_lane }
  if gap < narrowest_lane { return none }
  Lane { middle: offset_of(line) + gap / 2.0, guide: line, other_guide: next }
}

// A cyclist takes any green streak for a bike lane.
pub fn bike_lanes_ahead(road: Pavement, route: Route, along: F64) -> List<Lane> {
  claim every lane in result {
    lane.is_painted_ahead(road, route, along) and lane.is_centered_on_green()
  }

  claim every streak in streaks_ahead(road, route, along) {
    streak.color != :green or any lane in result { identical(lane.guide, streak) }
  }

  green = streaks_ahead(road, route, along).filter(streak => streak.color == :green)
  green.map(streak => lane_by(streak, streak.middle()))
}

// The turn that an arrow near this offset allows. It's `:straight` if none can be read.
pub fn arrow_at(road: Pavement, arm: Arm, offset: F64) -> Turn {
  // A turn takes a white shaft within 14 pixels of its place, with a white tip on that side of it.
  claim result == :straight or any shift in -7..=7 {
    (middle, side) = (offset + 2.0 * F64(shift), if result == :left { -1.0 } else { 1.0 })
    color_seen(road, arm.point(stencil.arrow_tail + 6.0, middle + -6.0 * side)) == :white
      and color_seen(road, arm.point(stencil.arrow_tail + 16.0, middle + 9.0 * side)) == :white
  }

  for shift in -7..=7 {
    middle = offset + 2.0 * F64(shift)
    if looks_like_arrow(road, arm, middle, -1.0) { return :left }
    if looks_like_arrow(road, arm, middle, 1.0) { return :right }
  }

  :straight
}

// It needs a white shaft and branch, and a gap on each side of the branch.
fn looks_like_arrow(road: Pavement, arm: Arm, middle: F64, side: F64) -> Bool {
  [
    (6.0, -6.0, true), (40.0, -6.0, true), (16.0, 1.0, true), (16.0, 9.0, true), (6.0, 1.0, false),
    (28.0, 1.0, false),
  ].all(((ahead, aside, is_white)) => {
    point = arm.point(stencil.arrow_tail + ahead, middle + aside * side)
    (color_seen(road, point) == :white) == is_white
  })
}
