// The two pictures in the report: what was painted, and what was asked for.
import browser
import ../rules/grid
import ../rules/roads { Arm }
import ../rules/shift { Shift }
import ../rules/vector { Vector }
import ./equipment
import ./ground
import ./paint { Sheet }
import ./people
import ./scene
import ./shapes { Pen, caption, placed, slab }

// The vehicles are left out, as in a long exposure, so that none hides any paint.
pub fn aerial(pen: Pen, shown: Shift, resemblance: Int) {
  scene.fit_to_map(pen)
  ground.draw(pen, shown.work_order.repaved())
  pen.draw_image(Sheet(shown.road).pen.canvas, 0, 0)
  equipment.truck(pen, shown.traffic.street.cones.on_truck)
  for spot in shown.traffic.street.cones.on_road { equipment.cone(pen, spot) }
  for worker in shown.crew.painters { people.draw(pen, worker, 0.0) }

  vignette = pen.create_radial_gradient(
    roads.center.x,
    roads.center.y,
    380,
    roads.center.x,
    roads.center.y,
    700,
  )
  vignette.add_color_stop(0, "rgb(20 10 30 / 0)")
  vignette.add_color_stop(1, "rgb(20 10 30 / 0.4)")
  pen.fill_style = vignette
  pen.fill_rect(0, 0, grid.width, grid.height)
  label(pen, "{shown.work_order.title}: {resemblance}% like the plan")
}

pub fn blueprint(pen: Pen, shown: Shift) {
  scene.fit_to_map(pen)
  (width, height) = (F64(grid.width), F64(grid.height))
  slab(pen, "#173f7a", 0.0, 0.0, width, height)
  for arm in Arm.all {
    placed(pen, roads.center, arm.heading, () => {
      curb = roads.half_width
      slab(pen, "#b9d3ff", curb, curb, width, width, radius: roads.corner_radius)
      slab(pen, "#21529b", curb + 2.0, curb + 2.0, width, width, radius: roads.corner_radius - 2.0)
    })
  }

  for i in 0..grid.width by 30 {
    slab(pen, "rgb(255 255 255 / 0.07)", F64(i), 0.0, 1.0, height)
    slab(pen, "rgb(255 255 255 / 0.07)", 0.0, F64(i), width, 1.0)
  }

  pen.draw_image(Sheet(shown.plan.finished).pen.canvas, 0, 0)
  label(pen, "{shown.work_order.title}: the plan")
}

fn label(pen: Pen, words: Str) {
  placed(pen, Vector(196.0, 60.0), Vector(1.0, -0.03), () => {
    slab(pen, shapes.shade, -161.0, -27.0, 330.0, 62.0, radius: 4.0)
    slab(pen, "#faf5e8", -165.0, -31.0, 330.0, 62.0, radius: 4.0)
    caption(pen, "#c94b08", "WET PAINT AHEAD", Vector(0.0, -13.0), 12)
    caption(pen, "#1b1d23", words, Vector(0.0, 10.0), 15)
  })
}
