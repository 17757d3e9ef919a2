// The streaks of paint that a driver sees on the road ahead, before making anything of them.
import ./pavement { Pavement, Pigment, color_seen, is_painted }
import ./roads { Route }
import ./vector { Vector }

// A driver looks across the road from just over its middle to the curb, on this many rows.
const first_offset = -6
const curb_offset = 112
pub const row_count = 4

pub type Offset = Int where first_offset <= it < curb_offset
pub type Width = Int where 0 <= it <= curb_offset - first_offset

// A run of paint across the road. `edge` is the offset of its left side, which is at `spot`.
pub data Streak { edge: Offset, width: Width, color: Pigment, spot: Vector }

pub fn Streak.middle(self) -> F64 { F64(@edge) + F64(@width) / 2.0 }

// The color of the pixel that begins at this offset.
spec fn color_across(road: Pavement, route: Route, along: F64, offset: Int) -> Pigment? {
  opaque

  if not first_offset <= offset < curb_offset { return none }
  origin = route.point(along, 0.0)
  color_seen(road, origin + (route.point(along, 1.0) - origin) * (F64(offset) + 0.5))
}

// The road has the streak's color all the way across it, and not on either side.
pub spec fn Streak.lies_on(self, road: Pavement, route: Route, along: F64) -> Bool {
  @starts_on(road, route, along) and color_across(road, route, along, @edge + @width) != @color
}

// The same, except that the paint may go on further to the right.
spec fn Streak.starts_on(self, road: Pavement, route: Route, along: F64) -> Bool {
  first_offset <= @edge < @edge + @width <= curb_offset
    and is_painted(road, @spot)
    and color_across(road, route, along, @edge - 1) != @color
    and every offset in @edge..@edge + @width { color_across(road, route, along, offset) == @color }
}

// The paint on one row across the driver's side of the road, from left to right.
fn streaks_across(road: Pavement, route: Route, along: F64) -> List<Streak> {
  claim every streak in result { streak.lies_on(road, route, along) }
  claim every i in 1..result.size { result[i - 1].edge < result[i].edge }

  // No paint is overlooked.
  claim every offset in first_offset..curb_offset {
    color_across(road, route, along, offset) is none or is_in_any(result, offset)
  }

  origin = route.point(along, 0.0)
  right = route.point(along, 1.0) - origin
  var streaks = List<Streak>(), last_color: Pigment? = none
  for offset in first_offset..curb_offset {
    invariant last_color == color_across(road, route, along, offset - 1)
    invariant every i, streak in streaks {
      streak.starts_on(road, route, along)
        and if i == streaks.size - 1 and last_color is not none {
          streak.edge + streak.width == offset
        } else {
          streak.edge + streak.width < offset
            and color_across(road, route, along, streak.edge + streak.width) != streak.color
        }
    }

    invariant every passed in first_offset..offset {
      color_across(road, route, along, passed) is none or is_in_any(streaks, passed)
    }

    spot = origin + right * (F64(offset) + 0.5)
    seen = color_seen(road, spot)
    if seen is some(color) {
      if seen != last_color { streaks.push(Streak { edge: offset, width: 0, color, spot }) }
      streaks[streaks.size - 1].width += 1
    }

    last_color = seen
  }

  streaks
}

spec fn is_in_any(streaks: [Streak], offset: Int) -> Bool {
  any streak in streaks { streak.edge <= offset < streak.edge + streak.width }
}

// The rows begin just ahead of the front axle. A driver who isn't on the map yet looks at its edge.
pub fn row_along(route: Route, along: F64, row: Int) -> F64 {
  max(along + 20.0, 0.5 - route.arm.length()) + 8.0 * F64(row)
}

// The streaks on a row that the next row has too, at about the same place and width.
spec fn running_from(road: Pavement, route: Route, along: F64, row: Int) -> List<Streak> {
  require 0 <= row < row_count

  far = streaks_across(road, route, row_along(route, along, row + 1))
  near = streaks_across(road, route, row_along(route, along, row))
  near.filter(streak => {
    far.any(next => -5 <= next.edge - streak.edge <= 5 and -2 <= next.width - streak.width <= 2)
  })
}

// The streaks that run along the road, and so are in two rows running. Dashes have gaps, so the
// driver goes by the row that shows the most.
pub fn streaks_ahead(road: Pavement, route: Route, along: F64) -> List<Streak> {
  claim any row in 0..row_count {
    identical(result, running_from(road, route, along, row))
      and every streak in result { streak.lies_on(road, route, row_along(route, along, row)) }
  }

  claim every row in 0..row_count { running_from(road, route, along, row).size <= result.size }

  var most = List<Streak>(), near = streaks_across(road, route, row_along(route, along, 0))
  for row in 0..row_count {
    far = streaks_across(road, route, row_along(route, along, row + 1))
    running = near.filter(streak => far.any(next => continues(streak, next)))
    if running.size > most.size { most = running }
    near = far
  }

  most
}

fn continues(near: Streak, far: Streak) -> Bool {
  (near.edge - far.edge).abs() <= 5 and (near.width - far.width).abs() <= 2
}
