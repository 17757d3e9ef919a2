// How a driver steers: into a lane that they can see, unless a cone is in the way.
import ./lookout
import ./pavement { Pavement }
import ./roads
import ./sight { Lane }
import ./street { Street }
import ./vehicle { Kind, Steering, Vehicle }

// A lane that's further off than this doesn't tempt a driver.
const lane_pull = 30.0

// The offsets that keep a vehicle between the middle of the road and the curb.
pub fn leftmost(kind: Kind) -> F64 { kind.width / 2.0 + 1.0 }
pub fn rightmost(kind: Kind) -> F64 { roads.half_width - kind.width / 2.0 - 3.0 }

pub fn lanes_for(own: Vehicle, road: Pavement) -> List<Lane> {
  claim every lane in result { lane.is_marked_on(road) }

  (route, along) = (own.pose.route, own.pose.along)
  seen = if own.kind == :bicycle {
    sight.bike_lanes_ahead(road, route, along)
  } else {
    sight.lanes_ahead(road, route, along)
  }

  seen.filter(lane => leftmost(own.kind) <= lane.middle <= rightmost(own.kind))
}

// `lane` is the one that's being steered for. It's none on bare road, or on a way round a cone that
// isn't a lane.
pub data Course { steering: Steering, lane: Lane? = none }

fn course_in(lane: Lane) -> Course { Course { steering: Steering { aim: lane.middle }, lane } }

pub spec fn Course.follows_paint_on(self, road: Pavement) -> Bool {
  if @lane is some(lane) {
    lane.is_marked_on(road) and identical(@steering.aim, lane.middle)
  } else {
    true
  }
}

// `wish` is the offset that the driver would keep to if there were nothing to go by.
pub fn choose_course(own: Vehicle, wish: F64, road: Pavement, around: Street) -> Course {
  claim result.follows_paint_on(road)

  choices = courses_from_best(own, wish, road)

  // If cones block every course, the driver takes the one that gets clearly furthest.
  var furthest = choices[0], record = -F64.infinity()
  for is_sharp in [false, true] {
    for choice in choices {
      course = Course { ..choice, steering: Steering { ..choice.steering, is_sharp } }
      cone = lookout.cone_ahead(own, course.steering, around) else return course
      if cone.along > record + 30.0 { (furthest, record) = (course, cone.along) }
    }
  }

  furthest
}

// The nearest course is best, but a marked lane counts as nearer than it is.
fn courses_from_best(own: Vehicle, wish: F64, road: Pavement) -> List<Course> {
  claim every course in result { course.follows_paint_on(road) }

  var courses = lanes_for(own, road).map(course_in)
  courses.push(Course { steering: Steering { aim: wish } })
  spacing = (rightmost(own.kind) - leftmost(own.kind)) / 14.0
  for i in 0..=14 {
    courses.push(Course { steering: Steering { aim: leftmost(own.kind) + spacing * F64(i) } })
  }

  courses.sorted_by(course => detour(course, wish))
}

fn detour(course: Course, wish: F64) -> F64 {
  (course.steering.aim - wish).abs() - (if course.lane is none { 0.0 } else { lane_pull })
}
