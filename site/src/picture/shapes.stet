// The few shapes that everything is drawn from.
import browser
import math { tau }
import ../rules/stencil { Bounds }
import ../rules/vector { Vector }

pub type Pen = CanvasRenderingContext2D

pub const shade = "rgb(10 14 30 / 0.28)"

pub fn new_pen(width: Int, height: Int) -> Pen {
  canvas = document.create_element("canvas")
  canvas.width = width
  canvas.height = height
  canvas.get_context("2d") else panic("this browser can't draw on a canvas")
}

pub fn slab(pen: Pen, color: Str, x: F64, y: F64, width: F64, height: F64, radius: F64 = 0.0) {
  pen.fill_style = color
  pen.begin_path()
  pen.round_rect(x, y, width, height, radius)
  pen.fill()
}

pub fn disc(pen: Pen, color: Str, x: F64, y: F64, radius: F64) {
  pen.fill_style = color
  pen.begin_path()
  pen.arc(x, y, radius, 0, tau)
  pen.fill()
}

// `share` is how much of the circle to draw, clockwise from the top.
pub fn ring(pen: Pen, color: Str, at: Vector, radius: F64, thickness: F64, share: F64 = 1.0) {
  pen.stroke_style = color
  pen.line_width = thickness
  pen.begin_path()
  pen.arc(at.x, at.y, radius, -tau / 4.0, tau * (share - 0.25))
  pen.stroke()
}

pub fn line(pen: Pen, color: Str, from: Vector, to: Vector, thickness: F64) {
  pen.stroke_style = color
  pen.line_width = thickness
  pen.begin_path()
  pen.move_to(from.x, from.y)
  pen.line_to(to.x, to.y)
  pen.stroke()
}

pub fn caption(pen: Pen, color: Str, words: Str, at: Vector, size: Int) {
  pen.fill_style = color
  pen.font = "700 {size}px system-ui, sans-serif"
  pen.text_align = :center
  pen.text_baseline = :middle
  pen.fill_text(words, at.x, at.y + 0.5)
}

// Runs `draw` with the origin at `at`, and with x pointing along `heading`.
pub fn placed(pen: Pen, at: Vector, heading: Vector, draw: fn()) {
  pen.save()
  pen.translate(at.x, at.y)
  pen.rotate(heading.angle())
  draw()
  pen.restore()
}

// `margin` is how far outside the bounds it goes.
pub fn outline(pen: Pen, bounds: Bounds, color: Str, margin: F64 = 3.0) {
  (corner, size) = (bounds.low - Vector(margin, margin), bounds.size())
  pen.stroke_style = color
  pen.line_width = 1.5
  pen.begin_path()
  pen.round_rect(corner.x, corner.y, size.x + 2.0 * margin, size.y + 2.0 * margin, 4.0)
  pen.stroke()
}
