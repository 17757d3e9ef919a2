// What's drawn alike for a job of either kind, whether it's a marking or a square.
import browser
import ../rules/crew { Job }
import ../rules/painter { Name }
import ../rules/shift { Shift }
import ../rules/vector { Vector }
import ./people
import ./shapes { Pen, caption }

// A square's outline is just inside it, so that its neighbors can have their own.
pub fn outline(pen: Pen, shown: Shift, job: Job, color: Str) {
  shapes.outline(
    pen,
    shown.bounds_of(job),
    color,
    margin: if job is :scrub(_) { -2.0 } else { 3.0 },
  )
}

// A job that's ordered shows its place in its painter's queue.
pub fn badges(pen: Pen, shown: Shift) {
  for name in Name.all {
    for place, job in shown.crew.queue_of(name) {
      // A square's is in its corner, since its middle is often a crosswalk's too.
      bounds = shown.bounds_of(job)
      at = if job is :scrub(_) { bounds.low + Vector(48.0, 11.5) } else { bounds.middle() }
      shapes.slab(pen, people.color_of(name), at.x - 9.0, at.y - 8.0, 18.0, 16.0, radius: 4.0)
      caption(pen, "#1b1d23", "{place + 1}", at, 11)
    }
  }
}
