// Everything that stays the same through a shift: the asphalt, the sidewalks and the town.
import browser
import random
import ../rules/grid
import ../rules/roads { Arm, corner_radius, half_width }
import ./shapes { Pen, placed, slab }
import ./town

pub fn draw(pen: Pen, repaved: [Arm]) {
  asphalt(pen, repaved)
  for arm in Arm.all { placed(pen, roads.center, arm.heading, () => block(pen)) }

  town.draw(pen)
}

fn asphalt(pen: Pen, repaved: [Arm]) {
  slab(pen, "#494d57", 0.0, 0.0, F64(grid.width), F64(grid.height))
  for arm in repaved {
    placed(pen, roads.center, arm.heading, () => slab(pen, "#2b2e36", -540.0, -126.0, 666.0, 252.0))
  }

  var rng = random.new(7)
  for grit in ["rgb(255 255 255 / 0.05)", "rgb(0 0 0 / 0.12)"] {
    pen.fill_style = grit
    for _ in 0..7000 {
      pen.fill_rect(rng.below(grid.width), rng.below(grid.height), 1.5, 1.5)
    }
  }
}

// One corner's curb, sidewalk and grass.
fn block(pen: Pen) {
  slab(pen, "#e4e0d6", half_width, half_width, 600.0, 600.0, radius: corner_radius)
  slab(
    pen,
    "#c4bfb3",
    half_width + 4.0,
    half_width + 4.0,
    600.0,
    600.0,
    radius: corner_radius - 4.0,
  )
  for i in 0..14 {
    joint = 150.0 + 30.0 * F64(i)
    slab(pen, "#b1ac9f", joint, half_width + 4.0, 1.0, 34.0)
    slab(pen, "#b1ac9f", half_width + 4.0, joint, 34.0, 1.0)
  }

  slab(pen, "#83b567", 150.0, 150.0, 600.0, 600.0, radius: 8.0)
}
