// Notes on the markings: the chalk that shows where each goes, who's to paint it, and how long it
// will be wet. The squares that can be scrubbed have notes too.
import browser
import ../rules/crew { Job }
import ../rules/grid
import ../rules/painter { Name }
import ../rules/pavement
import ../rules/plan { Plan }
import ../rules/shift { Shift }
import ../rules/squares { Square }
import ../rules/stencil { Bounds }
import ../rules/ticks
import ../rules/vector { Vector }
import ./people
import ./shapes { Pen, caption, disc, ring }

const wet_color = "#ffb03a"
const stray_color = "#d9f23a"

pub fn chalk(pen: Pen, wanted: Plan) {
  sides = [Vector(1.0, 0.0), Vector(-1.0, 0.0), Vector(0.0, 1.0), Vector(0.0, -1.0)]
  sheet = shapes.new_pen(grid.width, grid.height)
  sheet.fill_style = "#8fb8ff"
  for marking in wanted.markings {
    for point in marking.points {
      is_inside = sides.all(side => pavement.is_painted(wanted.finished, point + side))
      sheet.global_alpha = if is_inside { 0.1 } else { 0.55 }
      sheet.fill_rect(point.x.floor(), point.y.floor(), 1, 1)
    }
  }

  pen.draw_image(sheet.canvas, 0, 0)
}

fn outline(pen: Pen, bounds: Bounds, color: Str, margin: F64 = 3.0) {
  (corner, size) = (bounds.low - Vector(margin, margin), bounds.size())
  pen.stroke_style = color
  pen.line_width = 1.5
  pen.begin_path()
  pen.round_rect(corner.x, corner.y, size.x + 2.0 * margin, size.y + 2.0 * margin, 4.0)
  pen.stroke()
}

// A square's outline is just inside it, so that its neighbors can have their own.
pub fn outline_job(pen: Pen, shown: Shift, job: Job, color: Str) {
  outline(pen, shown.bounds_of(job), color, margin: if job is :scrub(_) { -2.0 } else { 3.0 })
}

// Outlines each square that has stray paint, and shows what scrubbing it would add to the score.
pub fn gains(pen: Pen, shown: Shift, points: Map<Square, F64>) {
  for square, gain in points {
    job = Job.scrub(square)
    if shown.crew.painter_of(job) is none { outline_job(pen, shown, job, "{stray_color}99") }
    words = gain.to_fixed(1)
    (corner, width) = (square.bounds().low, 4.0 + 8.0 * F64(words.size))
    shapes.slab(pen, "#1b1d23", corner.x + 3.0, corner.y + 3.0, width, 17.0, radius: 3.0)
    caption(pen, stray_color, words, corner + Vector(3.0 + width / 2.0, 11.5), 13)
  }
}

pub fn outlines(pen: Pen, shown: Shift) {
  for index, marking in shown.plan.markings {
    match shown.status(index) {
      :ordered(name) => outline(pen, marking.bounds, people.color_of(name))
      :wet(_) | :wet_in_part(_) => outline(pen, marking.bounds, wet_color)
      :unpainted | :dry => {}
    }
  }

  for order in shown.crew.orders {
    if order.job is :scrub(_) {
      outline_job(pen, shown, order.job, people.color_of(order.painter))
    }
  }
}

// A job that's ordered shows its place in its painter's queue, and a wet marking counts down.
pub fn badges(pen: Pen, shown: Shift) {
  for name in Name.all {
    for place, job in shown.crew.queue_of(name) {
      // A square's is in its corner, since its middle is often a crosswalk's too.
      bounds = shown.bounds_of(job)
      at = if job is :scrub(_) { bounds.low + Vector(48.0, 11.5) } else { bounds.middle() }
      shapes.slab(pen, people.color_of(name), at.x - 9.0, at.y - 8.0, 18.0, 16.0, radius: 4.0)
      caption(pen, "#1b1d23", "{place + 1}", at, 11)
    }
  }

  for index, marking in shown.plan.markings {
    if shown.status(index) is :wet(left) | :wet_in_part(left) {
      countdown(pen, marking.bounds.middle(), left)
    }
  }
}

fn countdown(pen: Pen, at: Vector, ticks_left: Int) {
  disc(pen, "#1b1d23", at.x, at.y, 13.0)
  ring(pen, wet_color, at, 11.0, 2.5, share: F64(ticks_left) / F64(pavement.drying_time))
  caption(pen, "#ffffff", "{ticks.to_seconds(ticks_left)}", at, 11)
}
