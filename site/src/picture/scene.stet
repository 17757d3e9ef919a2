// Puts the whole picture of a shift together.
import browser
import ../rules/grid
import ../rules/roads { Arm }
import ../rules/shift { Shift }
import ../rules/signals
import ../rules/squares { Square }
import ./effects { Flight }
import ./equipment
import ./ground
import ./jobs
import ./markings
import ./paint { Sheet }
import ./people
import ./scrub_squares
import ./shapes { Pen }
import ./vehicles

// The parts that are slow to draw, and so are kept from one frame to the next.
pub type Scene { pub readonly width: Int, backdrop: Pen, paint: Sheet }

pub fn height_for(width: Int) -> Int { width * grid.height / grid.width }

// Makes the pen draw in the map's pixels, whatever the size of its canvas.
pub fn fit_to_map(pen: Pen) {
  across = F64(pen.canvas.width) / F64(grid.width)
  pen.set_transform(across, 0, 0, F64(pen.canvas.height) / F64(grid.height), 0, 0)
}

pub fn Scene.new(shown: Shift, width: Int) -> Scene {
  backdrop = shapes.new_pen(width, height_for(width))
  fit_to_map(backdrop)
  ground.draw(backdrop, shown.work_order.repaved())
  markings.chalk(backdrop, shown.plan)
  Scene { width, backdrop, paint: Sheet(shown.road) }
}

// `share` is how far the frame is from the last tick to the next.
pub fn Scene.draw(
  edit self,
  pen: Pen,
  shown: Shift,
  flights: [Flight],
  gains: Map<Square, F64>,
  share: F64,
) {
  @paint.refresh(shown.road)
  fit_to_map(pen)
  pen.draw_image(@backdrop.canvas, 0, 0, grid.width, grid.height)
  pen.draw_image(@paint.pen.canvas, 0, 0)
  markings.outlines(pen, shown)
  scrub_squares.outlines(pen, shown)
  draw_traffic(pen, shown, share)
  draw_crew(pen, shown, share)
  draw_cones(pen, shown, flights, share)
  effects.remarks(pen, shown, share)
  if gains.size > 0 { draw_gains(pen, shown, gains) }
}

// The numbers are over everything but the cones, which are small enough to be lost under one.
fn draw_gains(pen: Pen, shown: Shift, gains: Map<Square, F64>) {
  scrub_squares.gains(pen, shown, gains)
  for spot in shown.traffic.street.cones.on_road { equipment.cone(pen, spot) }
}

fn draw_traffic(pen: Pen, shown: Shift, share: F64) {
  for index, own in shown.traffic.street.vehicles {
    is_braking = shown.traffic.drivers[index].speed < 1.5
    vehicles.draw(pen, own, own.last_body.blend(own.pose.body, share), is_braking)
  }

  for arm in Arm.all { vehicles.signal(pen, arm, signals.light(arm, shown.now)) }
}

fn draw_cones(pen: Pen, shown: Shift, flights: [Flight], share: F64) {
  cones = shown.traffic.street.cones
  for spot in cones.on_road { equipment.cone(pen, spot) }

  // The cones in the air are some of the truck's, so the picture always has ten too.
  racked = max(cones.on_truck - flights.size, 0)
  equipment.truck(pen, racked)
  for n in racked..cones.on_truck {
    effects.flying_cone(pen, flights[n - racked], equipment.rack_spot(n), F64(shown.now) + share)
  }
}

fn draw_crew(pen: Pen, shown: Shift, share: F64) {
  jobs.badges(pen, shown)
  markings.countdowns(pen, shown)
  for worker in shown.crew.painters { people.draw(pen, worker, F64(shown.now) + share) }
}
