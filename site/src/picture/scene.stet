// Puts the whole picture of a shift together.
import browser
import ../rules/grid
import ../rules/roads { Arm }
import ../rules/shift { Shift }
import ../rules/signals
import ./equipment
import ./ground
import ./paint { Sheet }
import ./shapes { Pen }
import ./vehicles

// The parts that are slow to draw, and so are kept from one frame to the next.
pub type Scene { pub readonly width: Int, backdrop: Pen, paint: Sheet }

pub fn height_for(width: Int) -> Int { width * grid.height / grid.width }

// Makes the pen draw in the map's pixels, whatever the size of its canvas.
pub fn fit_to_map(pen: Pen) {
  across = F64(pen.canvas.width) / F64(grid.width)
  pen.set_transform(across, 0, 0, F64(pen.canvas.height) / F64(grid.height), 0, 0)
}

pub fn Scene.new(shown: Shift, width: Int) -> Scene {
  backdrop = shapes.new_pen(width, height_for(width))
  fit_to_map(backdrop)
  ground.draw(backdrop, shown.order.repaved())
  Scene { width, backdrop, paint: Sheet(shown.road) }
}

pub fn Scene.draw_road(edit self, pen: Pen, shown: Shift) {
  @paint.refresh(shown.road)
  fit_to_map(pen)
  pen.draw_image(@backdrop.canvas, 0, 0, grid.width, grid.height)
  pen.draw_image(@paint.pen.canvas, 0, 0)
}

// `share` is how far the frame is from the last tick to the next.
pub fn draw_traffic(pen: Pen, shown: Shift, share: F64) {
  for index, own in shown.traffic.street.vehicles {
    is_braking = shown.traffic.drivers[index].speed < 1.5
    vehicles.draw(pen, own, own.last_body.blend(own.pose.body, share), is_braking)
  }

  for arm in Arm.all { vehicles.signal(pen, arm, signals.light(arm, shown.now)) }
}

pub fn draw_cones(pen: Pen, shown: Shift) {
  cones = shown.traffic.street.cones
  equipment.truck(pen, cones.on_truck)
  for spot in cones.on_road { equipment.cone(pen, spot) }
}
