// The four blocks round the intersection, which are only there to be looked at.
import browser
import math { tau }
import ../rules/vector { Vector }
import ./shapes { Pen, disc, line, shade, slab }

pub fn draw(pen: Pen) {
  shops(pen)
  park(pen)
  yard(pen)
  cafe(pen)
}

fn shops(pen: Pen) {
  awning(pen, "#d9534a", 22.0, 190.0, 9)
  awning(pen, "#2f8f83", 270.0, 190.0, 10)
  flat_roof(pen, "#c98f6b", -10.0, 60.0, 142.0, 132.0)
  pitched_roof(pen, "#6b7f99", 142.0, 84.0, 100.0, 112.0)
  flat_roof(pen, "#e3d3b4", 252.0, -10.0, 136.0, 202.0)
  disc(pen, shade, 340.0, 58.0, 22.0)
  disc(pen, "#96705a", 332.0, 50.0, 22.0)
  shapes.ring(pen, "#7c5a47", Vector(332.0, 50.0), 13.0, 2.0)
  disc(pen, "#5f4436", 332.0, 50.0, 3.0)
  for (x, y, size) in [(40.0, 22.0, 24.0), (186.0, 36.0, 30.0)] { tree(pen, "#4f9150", x, y, size) }
}

fn park(pen: Pen) {
  pen.stroke_style = "#e0d2ac"
  pen.line_width = 18
  pen.begin_path()
  pen.move_to(698, 202)
  pen.bezier_curve_to(800, 120, 900, 220, 1090, 140)
  pen.move_to(772, 168)
  pen.quadratic_curve_to(820, 90, 790, -10)
  pen.stroke()
  slab(pen, "#c9bd9a", 852.0, 38.0, 162.0, 92.0, radius: 46.0)
  slab(pen, "#62b3cf", 857.0, 43.0, 152.0, 82.0, radius: 41.0)
  for (x, y) in [(905.0, 76.0), (926.0, 92.0), (968.0, 70.0)] {
    shapes.ring(pen, "#8ccbe0", Vector(x, y), 9.0, 1.5)
    slab(pen, "#fffdf4", x - 5.0, y - 3.0, 10.0, 6.0, radius: 3.0)
    disc(pen, "#f59e2d", x + 5.5, y, 1.6)
  }

  for (x, y, size) in [(736.0, 40.0, 32.0), (1054.0, 40.0, 34.0), (1030.0, 186.0, 19.0)] {
    tree(pen, "#4f9150", x, y, size)
  }

  tree(pen, "#e79ab4", 738.0, 118.0, 27.0)
  tree(pen, "#d9a441", 842.0, 132.0, 18.0)
}

// The crew's truck parks here.
fn yard(pen: Pen) {
  slab(pen, "#9b958a", 96.0, 510.0, 282.0, 112.0)
  pitched_roof(pen, "#b5604c", 100.0, 640.0, 130.0, 100.0)
  flat_roof(pen, "#93a5ad", 244.0, 636.0, 136.0, 110.0)
  tree(pen, "#4f9150", 44.0, 562.0, 32.0)
  tree(pen, "#d9a441", 40.0, 664.0, 26.0)
}

fn cafe(pen: Pen) {
  slab(pen, "#d8b996", 700.0, 520.0, 128.0, 200.0, radius: 6.0)
  for (x, y) in [(734.0, 556.0), (792.0, 590.0), (736.0, 630.0), (788.0, 676.0)] {
    parasol(pen, x, y)
  }

  flat_roof(pen, "#d6d9dc", 828.0, 524.0, 150.0, 210.0)
  for i in 0..6 {
    slab(
      pen,
      "#33507e",
      848.0 + 38.0 * F64(i % 3),
      596.0 + 36.0 * F64(i / 3),
      34.0,
      28.0,
      radius: 2.0,
    )
  }

  pitched_roof(pen, "#b5604c", 992.0, 532.0, 110.0, 110.0)
  tree(pen, "#4f9150", 1040.0, 690.0, 30.0)
}

fn flat_roof(pen: Pen, color: Str, x: F64, y: F64, width: F64, height: F64) {
  slab(pen, shade, x + 7.0, y + 7.0, width, height)
  slab(pen, color, x, y, width, height)
  slab(pen, "rgb(0 0 0 / 0.12)", x + 6.0, y + 6.0, width - 12.0, height - 12.0)
  for (left, top) in [(x + 22.0, y + 24.0), (x + width - 52.0, y + height - 52.0)] {
    slab(pen, shade, left + 3.0, top + 3.0, 26.0, 22.0)
    slab(pen, "#e8ebee", left, top, 26.0, 22.0, radius: 2.0)
    disc(pen, "#8d969f", left + 13.0, top + 11.0, 7.0)
  }
}

fn pitched_roof(pen: Pen, color: Str, x: F64, y: F64, width: F64, height: F64) {
  slab(pen, shade, x + 7.0, y + 7.0, width, height)
  slab(pen, color, x, y, width, height)
  slab(pen, "rgb(0 0 0 / 0.18)", x, y + height / 2.0, width, height / 2.0)
  for row in 1..12 {
    slab(pen, "rgb(0 0 0 / 0.1)", x, y + height * F64(row) / 12.0, width, 1.0)
  }

  slab(pen, "#54423c", x + 18.0, y + 20.0, 13.0, 13.0)
}

fn awning(pen: Pen, color: Str, x: F64, y: F64, stripes: Int) {
  slab(pen, shade, x + 4.0, y + 4.0, 10.0 * F64(stripes), 20.0)
  for i in 0..stripes {
    slab(
      pen,
      if i % 2 == 0 { color } else { "#fbf5e9" },
      x + 10.0 * F64(i),
      y,
      10.0,
      20.0,
      radius: 3.0,
    )
  }
}

fn tree(pen: Pen, color: Str, x: F64, y: F64, size: F64) {
  disc(pen, shade, x + 7.0, y + 7.0, size)
  for i in 0..7 {
    puff = Vector(size * 0.58, 0.0).turned(x + tau * F64(i) / 7.0)
    disc(pen, color, x + puff.x, y + puff.y, size * 0.46)
  }

  disc(pen, color, x, y, size * 0.6)
  disc(pen, "rgb(255 255 220 / 0.16)", x - size * 0.2, y - size * 0.2, size * 0.52)
}

fn parasol(pen: Pen, x: F64, y: F64) {
  disc(pen, shade, x + 5.0, y + 5.0, 21.0)
  disc(pen, "#fbf5e9", x, y, 21.0)
  for i in 0..4 {
    spoke = Vector(21.0, 0.0).turned(tau * F64(i) / 8.0)
    line(pen, "#2f8f83", Vector(x, y) - spoke, Vector(x, y) + spoke, 4.0)
  }
}
