// Cars, buses and bicycles, and the lights that they wait for. Each is drawn facing right.
import browser
import ../rules/body { Body }
import ../rules/roads { Arm }
import ../rules/signals { Light }
import ../rules/vector { Vector }
import ../rules/vehicle { Vehicle }
import ./shapes { Pen, disc, placed, shade, slab }

const glass = "#1f2c3d"

const colors: List<Text> = [
  "#4f8fe0", "#c9ced6", "#b8434f", "#58b8b0", "#f1e6cc", "#8a6fc9", "#71808f", "#e58fa6", "#a4b85a",
]

pub fn draw(pen: Pen, own: Vehicle, at: Body, is_braking: Bool) {
  (long, wide) = (at.half_length, at.half_width)
  if own.kind != :bicycle {
    placed(pen, at.center + Vector(3.0, 3.0), at.heading, () => {
      slab(pen, shade, -long, -wide, 2.0 * long, 2.0 * wide, radius: 7.0)
    })
  }

  color = colors[own.id % colors.size]
  placed(pen, at.center, at.heading, () => {
    match own.kind {
      :bicycle => bicycle(pen, color)
      :car => car(pen, color)
      :bus => bus(pen)
    }

    if own.kind != :bicycle { lamps(pen, long, wide, is_braking) }
  })
}

fn car(pen: Pen, color: Str) {
  for x in [-21.0, 11.0] { slab(pen, "#121317", x, -13.5, 10.0, 27.0, radius: 2.0) }

  slab(pen, color, -25.0, -12.0, 50.0, 24.0, radius: 7.0)
  slab(pen, glass, -18.0, -10.0, 30.0, 20.0, radius: 6.0)
  slab(pen, color, -13.0, -8.5, 17.0, 17.0, radius: 3.0)
  slab(pen, "rgb(255 255 255 / 0.2)", -13.0, -8.5, 17.0, 17.0, radius: 3.0)
  slab(pen, "rgb(255 255 255 / 0.14)", 14.0, -5.0, 8.0, 10.0, radius: 2.0)
}

fn bus(pen: Pen) {
  slab(pen, "#2b6fc2", -52.0, -16.0, 104.0, 32.0, radius: 5.0)
  slab(pen, glass, -48.0, -14.5, 97.0, 29.0, radius: 4.0)
  slab(pen, "#e9eef3", -49.0, -12.0, 91.0, 24.0, radius: 3.0)
  slab(pen, "#2b6fc2", -49.0, -2.0, 91.0, 4.0)
  slab(pen, "#b3bdc8", -38.0, -8.0, 24.0, 16.0, radius: 3.0)
  slab(pen, "#b3bdc8", 16.0, -6.0, 12.0, 12.0, radius: 2.0)
}

fn bicycle(pen: Pen, color: Str) {
  slab(pen, shade, -6.0, -2.0, 16.0, 9.0, radius: 4.0)
  slab(pen, "#aab1bb", -13.0, -1.0, 26.0, 2.0, radius: 1.0)
  slab(pen, "#dfe3e8", 6.0, -5.0, 2.0, 10.0, radius: 1.0)
  slab(pen, color, -6.0, -5.0, 11.0, 10.0, radius: 4.0)
  disc(pen, "#fbf5e9", 2.0, 0.0, 3.3)
}

fn lamps(pen: Pen, long: F64, wide: F64, is_braking: Bool) {
  for y in [4.0 - wide, wide - 9.0] {
    slab(pen, "#fff6cf", long - 3.0, y, 2.5, 5.0, radius: 1.0)
    slab(pen, if is_braking { "#ff4a3d" } else { "#7c2226" }, -long, y, 2.5, 5.0, radius: 1.0)
    if is_braking { disc(pen, "rgb(255 70 50 / 0.22)", -long, y + 2.5, 5.5) }
  }
}

table lit_lamp(light: Light) -> (F64, Str) {
  :red   => (10.0, "#ff5145")
  :amber => (0.0, "#ffc233")
  else   => (-10.0, "#3df08d")
}

pub fn signal(pen: Pen, arm: Arm, light: Light) {
  placed(pen, arm.point(roads.signal_line - 16.0, roads.half_width + 19.0), arm.heading, () => {
    slab(pen, "#1b1d23", -17.0, -7.0, 34.0, 14.0, radius: 5.0)
    for x in [-10.0, 0.0, 10.0] { disc(pen, "#3b3f49", x, 0.0, 4.0) }

    (lit, color) = lit_lamp(light)
    disc(pen, color, lit, 0.0, 4.4)
    pen.global_alpha = 0.3
    disc(pen, color, lit, 0.0, 10.0)
  })
}
