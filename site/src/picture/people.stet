// The painters.
import browser
import ../rules/painter { Name, Painter }
import ../rules/vector { Vector }
import ./shapes { Pen, caption, disc, placed, shade, slab }

pub table color_of(name: Name) -> Literal {
  :rosa => "#ff8fc4"
  :otis => "#62d4ff"
}

// `time` is in ticks, and swings the feet, the spray gun and the brush.
pub fn draw(pen: Pen, worker: Painter, time: F64) {
  at = worker.position
  swing = (time * 0.8).sin()
  disc(pen, shade, at.x + 3.0, at.y + 3.0, 9.0)
  placed(pen, at, worker.facing, () => {
    step = if worker.activity == :walking { 5.0 * swing } else { 0.0 }
    slab(pen, "#6b4a2e", step - 3.0, -6.5, 8.0, 5.0, radius: 2.0)
    slab(pen, "#6b4a2e", -step - 3.0, 1.5, 8.0, 5.0, radius: 2.0)
    if worker.activity == :spraying { spray_gun(pen, Vector(16.0, 4.0 * swing)) }
    if worker.activity == :scrubbing { brush(pen, Vector(17.0 + 2.0 * swing, 0.0)) }
    slab(pen, "#c9ced6", -10.0, -4.5, 7.0, 9.0, radius: 3.0)
    slab(pen, "#d9f23a", -5.0, -10.0, 10.0, 20.0, radius: 5.0)
    disc(pen, shade, 1.0, 0.0, 6.6)
    disc(pen, color_of(worker.name), 0.5, 0.0, 5.8)
  })

  // One name is above and one below, so that both can be read when the two are together.
  tag = at + Vector(0.0, if worker.name == :rosa { -21.0 } else { 21.0 })
  slab(pen, "rgb(20 22 28 / 0.8)", tag.x - 19.0, tag.y - 8.0, 38.0, 16.0, radius: 8.0)
  caption(pen, color_of(worker.name), worker.name.label, tag, 11)
}

fn spray_gun(pen: Pen, nozzle: Vector) {
  shapes.line(pen, "#aab1bb", Vector(2.0, 7.0), nozzle, 2.0)
  disc(pen, "rgb(255 255 255 / 0.18)", nozzle.x, nozzle.y, 8.0)
  disc(pen, "rgb(255 255 255 / 0.4)", nozzle.x, nozzle.y, 4.0)
}

fn brush(pen: Pen, head: Vector) {
  for side in [-6.0, 0.0, 6.0] {
    disc(pen, "rgb(190 230 255 / 0.55)", head.x + 3.0, side, 3.5)
  }

  shapes.line(pen, "#c89b5c", Vector(2.0, 5.0), head, 2.0)
  slab(pen, "#2f7fd1", head.x - 2.0, head.y - 8.0, 4.0, 16.0, radius: 1.5)
}
