// The cones, and the truck that carries them.
import browser
import ../rules/cones
import ../rules/target
import ../rules/vector { Vector }
import ./shapes { Pen, caption, disc, placed, shade, slab }

const orange = "#ff7418"

// From straight above a cone is only a dot, so it's drawn a little from the side.
pub fn cone(pen: Pen, at: Vector, size: F64 = 1.0) {
  placed(pen, at, Vector(1.0, 0.0), () => {
    pen.scale(size, size)
    slab(pen, shade, -5.0, 1.0, 17.0, 9.0, radius: 4.0)
    slab(pen, "#c94b08", -8.0, 0.0, 16.0, 7.0, radius: 2.5)
    cone_band(pen, orange, -11.0, 4.5)
    cone_band(pen, "#fff8ee", -7.0, -3.0)
  })
}

// The slice of a cone between two heights.
fn cone_band(pen: Pen, color: Str, top: F64, bottom: F64) {
  pen.fill_style = color
  pen.begin_path()
  for (side, y) in [(-1.0, top), (1.0, top), (1.0, bottom), (-1.0, bottom)] {
    pen.line_to(side * (4.7 + y * 0.31), y)
  }

  pen.fill()
}

// Where the nth cone stands on the truck's bed.
pub fn rack_spot(n: Int) -> Vector {
  target.truck.low + Vector(102.0 - 21.0 * F64(n / 2), 24.0 + 24.0 * F64(n % 2))
}

pub fn truck(pen: Pen, cone_count: Int) {
  placed(pen, target.truck.low, Vector(1.0, 0.0), () => {
    slab(pen, shade, 5.0, 7.0, 180.0, 62.0, radius: 8.0)
    for x in [20.0, 138.0] { slab(pen, "#16171b", x, 0.0, 24.0, 66.0, radius: 3.0) }

    slab(pen, "#e9e6de", 0.0, 3.0, 122.0, 60.0, radius: 4.0)
    slab(pen, "#444954", 4.0, 7.0, 114.0, 52.0, radius: 2.0)
    slab(pen, "#ffc824", 125.0, 4.0, 55.0, 58.0, radius: 10.0)
    slab(pen, "#1f2c3d", 140.0, 9.0, 24.0, 48.0, radius: 7.0)
    slab(pen, "#ffd95e", 129.0, 10.0, 25.0, 46.0, radius: 4.0)
    slab(pen, orange, 138.0, 18.0, 7.0, 30.0, radius: 3.0)
  })

  for n in 0..cones.supply {
    spot = rack_spot(n)
    if n < cone_count { cone(pen, spot) } else { disc(pen, "#363a43", spot.x, spot.y, 7.0) }
  }

  warning_sign(pen, target.truck.low + Vector(-42.0, 33.0))
}

fn warning_sign(pen: Pen, at: Vector) {
  placed(pen, at, Vector(1.0, 1.0), () => {
    slab(pen, shade, -18.0, -24.0, 48.0, 48.0, radius: 5.0)
    slab(pen, "#1b1d23", -24.0, -24.0, 48.0, 48.0, radius: 5.0)
    slab(pen, orange, -22.0, -22.0, 44.0, 44.0, radius: 4.0)
  })

  caption(pen, "#1b1d23", "WET", at - Vector(0.0, 7.0), 11)
  caption(pen, "#1b1d23", "PAINT", at + Vector(0.0, 5.0), 11)
}
