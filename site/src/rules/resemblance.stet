// The score as a plain formula, which a survey is proved to match, and the proof that scrubbing
// never lowers it. None of this runs.
import ./grid { Cell, tile_area }
import ./pavement { Layer, Pavement, Pigment, opacity }
import ./plan { Marking, Plan }
import ./scrubbing { only_stray_paint_went }
import ./squares { Square }

pub spec fn of(road: Pavement, wanted: Plan) -> Int {
  planned = 100 * wanted.markings.sum(marking => marking.points.size)
  share(coverage(road, wanted) * planned, planned + 2 * stray_paint(road, wanted))
}

spec fn share(amount: Int, parts: Int) -> Int {
  if parts > 0 { amount / parts } else { 0 }
}

pub spec fn coverage(road: Pavement, wanted: Plan) -> Int {
  claim result >= 0

  share(wanted.markings.sum(marking => coverage_of(marking, road)), wanted.markings.size)
}

pub spec fn coverage_of(marking: Marking, road: Pavement) -> Int {
  claim result >= 0

  pigment = marking.pattern.pigment
  share(
    marking.points.sum(point => opacity(plan.depth_at(road, point, pigment))),
    marking.points.size,
  )
}

pub spec fn stray_paint(road: Pavement, wanted: Plan) -> Int {
  claim result >= 0

  Pigment.all.sum(pigment => stray_on_layer(road.layers[Int(pigment)], pigment, wanted))
}

pub spec fn stray_on_layer(layer: Layer, pigment: Pigment, wanted: Plan) -> Int {
  claim result >= 0

  layer.tiles.keys().sum(tile => stray_on_tile(layer, tile, pigment, wanted))
}

pub spec fn stray_on_tile(layer: Layer, tile: Int, pigment: Pigment, wanted: Plan) -> Int {
  claim result >= 0

  range_list(0, tile_area).sum(index => stray_at(layer, tile, index, pigment, wanted))
}

spec fn stray_at(layer: Layer, tile: Int, index: Int, pigment: Pigment, wanted: Plan) -> Int {
  if not 0 <= index < tile_area { return 0 }
  cell = Cell { tile, index }
  if wanted.finished.depth(cell, pigment) == 0 { opacity(layer.depth(cell)) } else { 0 }
}

pub proof fn scrubbing_never_lowers_it(
  was: Pavement,
  road: Pavement,
  square: Square,
  wanted: Plan,
) {
  require only_stray_paint_went(was, road, square, wanted)
  claim coverage(road, wanted) == coverage(was, wanted)
  claim of(road, wanted) >= of(was, wanted)

  prove every marking in wanted.markings {
    coverage_of(marking, road) == coverage_of(marking, was)
  } by {
    pigment = marking.pattern.pigment
    prove every point in marking.points {
      plan.depth_at(road, point, pigment) == plan.depth_at(was, point, pigment)
    }
  }

  prove every pigment in Pigment.all {
    stray_on_layer(road.layers[Int(pigment)], pigment, wanted)
      <= stray_on_layer(was.layers[Int(pigment)], pigment, wanted)
  } by {
    less_is_stray(was.layers[Int(pigment)], road.layers[Int(pigment)], pigment, wanted)
  }

  prove stray_paint(road, wanted) <= stray_paint(was, wanted)
}

proof fn less_is_stray(was: Layer, left: Layer, pigment: Pigment, wanted: Plan) {
  require left.tiles.keys() == was.tiles.keys()
  require every cell: Cell { left.depth(cell) == was.depth(cell) or left.depth(cell) == 0 }
  claim stray_on_layer(left, pigment, wanted) <= stray_on_layer(was, pigment, wanted)
}
