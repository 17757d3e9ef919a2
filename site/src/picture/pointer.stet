// Previews of what a click or a drop would do.
import browser
import ../rules/vector { Vector }
import ./equipment
import ./shapes { Pen, line, ring }

// This is only an outline, so that nobody takes it for a cone that a driver is ignoring. It's
// crossed out where a cone can't go.
pub fn ghost_cone(pen: Pen, at: Vector, can_go: Bool) {
  for side in [-1.0, 1.0] {
    line(pen, "#ffffff", at + Vector(side, -11.0), at + Vector(6.0 * side, 5.0), 1.5)
  }

  line(pen, "#ffffff", at + Vector(-3.0, -4.0), at + Vector(3.0, -4.0), 1.5)
  line(pen, "#ffffff", at + Vector(-9.0, 5.0), at + Vector(9.0, 5.0), 1.5)
  if can_go { return }
  ring(pen, "#ff5145", at, 13.0, 2.5)
  line(pen, "#ff5145", at - Vector(9.0, 9.0), at + Vector(9.0, 9.0), 2.5)
}

pub fn tether(pen: Pen, from: Vector, to: Vector) {
  pen.save()
  pen.set_line_dash([3, 5])
  line(pen, "rgb(255 255 255 / 0.6)", from, to, 1.5)
  pen.restore()
}

// This shows where the keyboard is pointing when there's nothing there to click.
pub fn dot(pen: Pen, at: Vector) { ring(pen, "#ffffff", at, 4.0, 2.0) }

pub fn halo(pen: Pen, at: Vector) { ring(pen, "#ffffff", at, 14.0, 2.0) }
