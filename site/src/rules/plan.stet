// What the intersection is meant to look like. Painters and the score use this, and drivers don't.
import ./grid
import ./pavement { Pavement, Pigment }
import ./roads { Arm }
import ./stencil { Bounds, Stencil }
import ./vector { Vector }
import ./vehicle { Kind }

// The markings that aren't to be repainted have worn down to this depth.
const worn_depth = 70

// The offsets of the lanes that are meant for this kind of vehicle.
pub fn lane_middles(kind: Kind) -> List<F64> {
  if kind == :bicycle { [102.0] } else { [25.0, 71.0] }
}

pub table Pattern | label: Str    | pigment: Pigment {
  center_line     | "center line" | :yellow
  lane_line       | "lane line"   | :white
  arrow           | "arrow"       | :white
  crosswalk       | "crosswalk"   | :white
  bike_lane       | "bike lane"   | :green
  bus_stop        | "bus stop"    | :red
}

pub data Marking { arm: Arm, pattern: Pattern, points: List<Vector>, bounds: Bounds }

fn Marking.new(arm: Arm, pattern: Pattern, shape: Stencil) -> Marking {
  points = shape.points().map(point => arm.point(point.x, point.y))
  bounds = Bounds.around(points)
  Marking { arm, pattern, points, bounds }
}

pub fn Marking.label(self) -> Text { "{@arm.name} {@pattern.label}" }

// A crosswalk is in four parts, one to a lane, so that it can be painted with the road open.
fn markings_of(arm: Arm) -> List<Marking> {
  var markings: List<Marking> = [
    Marking(arm, :center_line, stencil.double_line(arm.length())),
    Marking(arm, :lane_line, stencil.dashed_line(arm.length(), 48.0)),
    Marking(arm, :lane_line, stencil.dashed_line(arm.length(), -48.0)),
    Marking(arm, :arrow, stencil.arrow(25.0, -1.0)),
    Marking(arm, :crosswalk, stencil.crosswalk(4.0, 46.0)),
    Marking(arm, :crosswalk, stencil.crosswalk(-46.0, 0.0)),
    Marking(arm, :arrow, stencil.arrow(72.0, 1.0)),
    Marking(arm, :crosswalk, stencil.crosswalk(46.0, 110.0)),
    Marking(arm, :bike_lane, stencil.bike_lane(102.0)),
    Marking(arm, :crosswalk, stencil.crosswalk(-110.0, -46.0)),
    Marking(arm, :bike_lane, stencil.bike_lane(-102.0)),
  ]

  if arm == :west {
    markings.push(Marking(arm, :bus_stop, stencil.bus_stop(-80.0)))
  }

  markings
}

// `markings` are the ones to paint. `finished` also has those on the arms that are left alone.
pub type Plan { pub readonly markings: List<Marking>, pub readonly finished: Pavement }
  // No part of a marking counts as stray paint.
  claim every marking in @markings { marking.is_on(@finished) }

spec fn Marking.is_on(self, road: Pavement) -> Bool {
  every point in @points { depth_at(road, point, @pattern.pigment) > 0 }
}

pub spec fn depth_at(road: Pavement, point: Vector, pigment: Pigment) -> u8 {
  cell = grid.cell_at(point) else return 0
  road.depth(cell, pigment)
}

pub spec fn has_all_the_paint_of(road: Pavement, other: Pavement) -> Bool {
  every pigment in 0..pavement.pigment_count {
    every cell: grid.Cell {
      other.layers[pigment].depth(cell) == 0 or road.layers[pigment].depth(cell) > 0
    }
  }
}

pub fn Plan.new(repaved: [Arm]) -> Plan {
  // Nor does any part of an old one.
  claim has_all_the_paint_of(result.finished, road_before_work(repaved))

  markings = repaved.flat_map(arm => markings_of(arm))
  var finished = road_before_work(repaved)
  lay_dry(edit finished, markings, pavement.fresh_depth)
  Plan { markings, finished }
}

// Paint is stray where the plan doesn't have its color.
pub fn Plan.is_stray(self, pigment: Int, cell: grid.Cell) -> Bool {
  @finished.layers[pigment].depth(cell) == 0
}

// The arms that were repaved are bare, and the others have their old markings.
pub fn road_before_work(repaved: [Arm]) -> Pavement {
  var road = Pavement()
  for arm in Arm.all {
    if not repaved.has(arm) { lay_dry(edit road, markings_of(arm), worn_depth) }
  }

  road
}

fn lay_dry(edit road: Pavement, markings: [Marking], depth: u8) {
  proved require depth > 0
  claim has_all_the_paint_of(road, old road)
  claim every marking in markings { marking.is_on(road) }

  for marking in markings {
    edit layer = road.layers[Int(marking.pattern.pigment)]
    for point in marking.points { layer.set_depth(cell_of(point), depth) }
  }
}

pub fn cell_of(point: Vector) -> grid.Cell {
  grid.cell_at(point) else panic("a marking runs off the map")
}
