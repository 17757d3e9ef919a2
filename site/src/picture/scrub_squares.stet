// Notes on the squares that can be scrubbed: what each is worth, and who's to scrub it.
import browser
import ../rules/crew { Job }
import ../rules/shift { Shift }
import ../rules/squares { Square }
import ../rules/vector { Vector }
import ./jobs
import ./people
import ./shapes { Pen, caption }

const stray_color = "#d9f23a"

// Outlines each square that has stray paint, and shows what scrubbing it would add to the score.
pub fn gains(pen: Pen, shown: Shift, points: Map<Square, F64>) {
  for square, gain in points {
    job = Job.scrub(square)
    if shown.crew.painter_of(job) is none { jobs.outline(pen, shown, job, "{stray_color}99") }
    words = gain.to_fixed(1)
    (corner, width) = (square.bounds().low, 4.0 + 8.0 * F64(words.size))
    shapes.slab(pen, "#1b1d23", corner.x + 3.0, corner.y + 3.0, width, 17.0, radius: 3.0)
    caption(pen, stray_color, words, corner + Vector(3.0 + width / 2.0, 11.5), 13)
  }
}

// A square that's ordered is outlined in its painter's color, even while Scrub is off.
pub fn outlines(pen: Pen, shown: Shift) {
  for order in shown.crew.orders {
    if order.job is :scrub(_) {
      jobs.outline(pen, shown, order.job, people.color_of(order.painter))
    }
  }
}
