// Notes on the markings: the chalk that shows where each goes, who's to paint it, and how long it
// will be wet.
import browser
import ../rules/grid
import ../rules/pavement
import ../rules/plan { Plan }
import ../rules/shift { Shift }
import ../rules/ticks
import ../rules/vector { Vector }
import ./people
import ./shapes { Pen, caption, disc, outline, ring }

const wet_color = "#ffb03a"

pub fn chalk(pen: Pen, wanted: Plan) {
  sides = [Vector(1.0, 0.0), Vector(-1.0, 0.0), Vector(0.0, 1.0), Vector(0.0, -1.0)]
  sheet = shapes.new_pen(grid.width, grid.height)
  sheet.fill_style = "#8fb8ff"
  for marking in wanted.markings {
    for point in marking.points {
      is_inside = sides.all(side => pavement.is_painted(wanted.finished, point + side))
      sheet.global_alpha = if is_inside { 0.1 } else { 0.55 }
      sheet.fill_rect(point.x.floor(), point.y.floor(), 1, 1)
    }
  }

  pen.draw_image(sheet.canvas, 0, 0)
}

pub fn outlines(pen: Pen, shown: Shift) {
  for index, marking in shown.plan.markings {
    match shown.status(index) {
      :ordered(name) => outline(pen, marking.bounds, people.color_of(name))
      :wet(_) | :wet_in_part(_) => outline(pen, marking.bounds, wet_color)
      :unpainted | :dry => {}
    }
  }
}

// A wet marking counts down.
pub fn countdowns(pen: Pen, shown: Shift) {
  for index, marking in shown.plan.markings {
    if shown.status(index) is :wet(left) | :wet_in_part(left) {
      countdown(pen, marking.bounds.middle(), left)
    }
  }
}

fn countdown(pen: Pen, at: Vector, ticks_left: Int) {
  disc(pen, "#1b1d23", at.x, at.y, 13.0)
  ring(pen, wet_color, at, 11.0, 2.5, share: F64(ticks_left) / F64(pavement.drying_time))
  caption(pen, "#ffffff", "{ticks.to_seconds(ticks_left)}", at, 11)
}
