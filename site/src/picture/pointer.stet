// Previews of what a click or a drop would do.
import browser
import ../rules/vector { Vector }
import ./equipment
import ./shapes { Pen, line, ring }

// A faint cone, which isn't on the road yet. It's crossed out where it can't go.
pub fn ghost_cone(pen: Pen, at: Vector, can_go: Bool) {
  pen.global_alpha = 0.6
  equipment.cone(pen, at)
  pen.global_alpha = 1
  if can_go { return }
  ring(pen, "#ff5145", at, 13.0, 2.5)
  line(pen, "#ff5145", at - Vector(9.0, 9.0), at + Vector(9.0, 9.0), 2.5)
}

pub fn tether(pen: Pen, from: Vector, to: Vector) {
  pen.save()
  pen.set_line_dash([3, 5])
  line(pen, "rgb(255 255 255 / 0.6)", from, to, 1.5)
  pen.restore()
}

// This shows where the keyboard is pointing when there's nothing there to click.
pub fn dot(pen: Pen, at: Vector) { ring(pen, "#ffffff", at, 4.0, 2.0) }

pub fn halo(pen: Pen, at: Vector) { ring(pen, "#ffffff", at, 14.0, 2.0) }
