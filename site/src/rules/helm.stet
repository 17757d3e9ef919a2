// How a driver steers: into a lane that they can see, unless a cone is in the way.
import ./lookout
import ./pavement { Pavement }
import ./roads
import ./sight { Lane }
import ./street { Street }
import ./vehicle { Kind, Steering, Vehicle }

// A lane that's further off than this doesn't tempt a driver.
const lane_pull = 30.0

// The offsets that keep a vehicle between the middle of the road and the curb.
pub fn leftmost(kind: Kind) -> F64 { kind.width / 2.0 + 1.0 }
pub fn rightmost(kind: Kind) -> F64 { roads.half_width - kind.width / 2.0 - 3.0 }

spec fn lanes_in_view(own: Vehicle, road: Pavement) -> List<Lane> {
  match own.kind {
    :bicycle => sight.bike_lanes_ahead(road, own.pose.route, own.pose.along)
    :car | :bus => sight.lanes_ahead(road, own.pose.route, own.pose.along)
  }
}

// A vehicle in this lane would be a pixel clear of the middle of the road, and three of the curb.
spec fn fits(kind: Kind, lane: Lane) -> Bool {
  kind.width / 2.0 + 1.0 <= lane.middle <= roads.half_width - kind.width / 2.0 - 3.0
}

spec fn is_tempting(middle: F64, wish: F64) -> Bool { (middle - wish).abs() < lane_pull }

spec fn is_lane_for(own: Vehicle, lane: Lane, road: Pavement) -> Bool {
  fits(own.kind, lane)
    and lane.is_painted_ahead(road, own.pose.route, own.pose.along)
    and if own.kind == :bicycle { lane.is_centered_on_green() } else { lane.is_placed_by_lines() }
}

pub fn lanes_for(own: Vehicle, road: Pavement) -> List<Lane> {
  claim every lane in result { is_lane_for(own, lane, road) }
  claim every lane in lanes_in_view(own, road) {
    not fits(own.kind, lane) or any kept in result { identical(kept, lane) }
  }

  (route, along) = (own.pose.route, own.pose.along)
  seen = if own.kind == :bicycle {
    sight.bike_lanes_ahead(road, route, along)
  } else {
    sight.lanes_ahead(road, route, along)
  }

  seen.filter(lane => leftmost(own.kind) <= lane.middle <= rightmost(own.kind))
}

// `lane` is the one that's being steered for. It's none on bare road, or on a way round a cone that
// isn't a lane.
pub data Course { steering: Steering, lane: Lane? = none }

fn course_in(lane: Lane) -> Course { Course { steering: Steering { aim: lane.middle }, lane } }

spec fn Course.is_true_to_its_lane(self, own: Vehicle, road: Pavement) -> Bool {
  lane = @lane else return true
  is_lane_for(own, lane, road) and identical(@steering.aim, lane.middle)
}

// Either the course is down the middle of a lane that's painted, or else each lane in view is too
// tight, too far off or blocked by a cone.
pub spec fn Course.follows_paint_on(
  self,
  road: Pavement,
  own: Vehicle,
  wish: F64,
  around: Street,
) -> Bool {
  if @lane is not none { return @is_true_to_its_lane(own, road) }
  every lane in lanes_in_view(own, road) {
    not fits(own.kind, lane)
      or not is_tempting(lane.middle, wish)
      or lookout.cone_ahead(own, Steering { aim: lane.middle }, around) is not none
  }
}

// `wish` is the offset that the driver would keep to if there were nothing to go by.
pub fn choose_course(own: Vehicle, wish: F64, road: Pavement, around: Street) -> Course {
  claim result.follows_paint_on(road, own, wish, around)

  choices = courses_from_best(own, wish, road)

  // If cones block every course, the driver takes the one that gets clearly furthest.
  var furthest = choices[0], record = -F64.infinity()
  for is_sharp in [false, true] {
    for choice in choices {
      course = Course { ..choice, steering: Steering { ..choice.steering, is_sharp } }
      cone = lookout.cone_ahead(own, course.steering, around) else return course
      if cone.along > record + 30.0 { (furthest, record) = (course, cone.along) }
    }
  }

  furthest
}

// The nearest course is best, but a marked lane counts as nearer than it is.
fn courses_from_best(own: Vehicle, wish: F64, road: Pavement) -> List<Course> {
  claim every course in result { course.is_true_to_its_lane(own, road) }

  claim every lane in lanes_in_view(own, road) {
    if fits(own.kind, lane) and is_tempting(lane.middle, wish) {
      is_tried_early(result, lane.middle)
    }
  }

  var courses = lanes_for(own, road).map(course_in)
  courses.push(Course { steering: Steering { aim: wish } })
  spacing = (rightmost(own.kind) - leftmost(own.kind)) / 14.0
  for i in 0..=14 {
    courses.push(Course { steering: Steering { aim: leftmost(own.kind) + spacing * F64(i) } })
  }

  by_detour(courses, wish)
}

// This aim comes before every course that isn't a lane.
spec fn is_tried_early(courses: [Course], aim: F64) -> Bool {
  any at, course in courses {
    identical(course.steering.aim, aim) and every i in 0..=at { courses[i].lane is not none }
  }
}

fn by_detour(courses: [Course], wish: F64) -> List<Course> {
  claim every course in result {
    any given in courses { identical(given, course) }
  }

  claim every course in courses {
    aim = course.steering.aim
    if course.lane is not none and is_tempting(aim, wish) { is_tried_early(result, aim) }
  }

  courses.sorted_by(course => detour(course, wish))
}

fn detour(course: Course, wish: F64) -> F64 {
  claim (result < 0.0) == (course.lane is not none and is_tempting(course.steering.aim, wish))

  (course.steering.aim - wish).abs() - (if course.lane is none { 0.0 } else { lane_pull })
}
