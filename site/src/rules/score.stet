// How much the road resembles the plan.
import ./grid { Cell, tile_area }
import ./pavement { Layer, Pavement, Pigment, opacity }
import ./plan { Marking, Plan }
import ./resemblance
import ./squares { Square }

pub type Percent = Int where 0 <= it <= 100

// `coverage` is how much of the plan is on the road, and `resemblance` is what the stray paint
// leaves of that.
pub data Score { coverage: Percent = 0, resemblance: Percent = 0 }

pub fn Score.lost_to_tracks(self) -> Int { @coverage - @resemblance }

// `planned` and `stray` are amounts of paint. Stray paint catches the eye, so it counts double.
fn score_for(coverage: Percent, planned: u32, stray: u32) -> Score {
  require planned > 0
  claim result.coverage == coverage and result.resemblance <= coverage
  claim (result.resemblance == 100) == (coverage == 100 and stray == 0)

  Score { coverage, resemblance: coverage * Int(planned) / (Int(planned) + 2 * Int(stray)) }
}

pub proof fn stray_paint_never_helps(coverage: Percent, planned: u32, less: u32, more: u32) {
  require planned > 0, less <= more
  claim score_for(coverage, planned, more).resemblance
    <= score_for(coverage, planned, less).resemblance
}

pub fn survey(road: Pavement, wanted: Plan) -> Score {
  claim result.coverage == resemblance.coverage(road, wanted)
  claim result.resemblance == resemblance.of(road, wanted)

  score_for(coverage(road, wanted), u32(planned_paint(wanted)), u32(stray_paint(road, wanted)))
}

// For each square that has stray paint, the points that scrubbing it alone would add to the score,
// before that's rounded.
pub fn gains(road: Pavement, wanted: Plan) -> Map<Square, F64> {
  (covered, planned) = (F64(coverage(road, wanted)), F64(planned_paint(wanted)))
  by_square = stray_by_square(road, wanted)
  weighed = planned + 2.0 * F64(by_square.values().sum())
  var points = Map<Square, F64>()
  for square, stray in by_square {
    points[square] = covered * planned / (weighed - 2.0 * F64(stray)) - covered * planned / weighed
  }

  points
}

pub fn has_stray_paint(square: Square, road: Pavement, wanted: Plan) -> Bool {
  stray_by_square(road, wanted).has(square)
}

fn planned_paint(wanted: Plan) -> Int { 100 * wanted.markings.sum(marking => marking.points.size) }

// Each marking counts the same, so that an arrow matters as much as a long line.
fn coverage(road: Pavement, wanted: Plan) -> Int {
  claim result == resemblance.coverage(road, wanted)

  wanted.markings.sum(marking => coverage_of(marking, road)) / wanted.markings.size
}

fn coverage_of(marking: Marking, road: Pavement) -> Int {
  claim result == resemblance.coverage_of(marking, road)

  pigment = marking.pattern.pigment
  marking.points.sum(point => opacity(road.depth(plan.cell_of(point), pigment)))
    / marking.points.size
}

// Adds up the opacity of all the stray paint.
fn stray_paint(road: Pavement, wanted: Plan) -> Int {
  claim result == resemblance.stray_paint(road, wanted)

  Pigment.all.sum(pigment => stray_on_layer(road.layers[Int(pigment)], pigment, wanted))
}

fn stray_on_layer(layer: Layer, pigment: Pigment, wanted: Plan) -> Int {
  claim result == resemblance.stray_on_layer(layer, pigment, wanted)

  layer.tiles.keys().sum(tile => stray_on_tile(layer, tile, pigment, wanted))
}

fn stray_on_tile(layer: Layer, tile: Int, pigment: Pigment, wanted: Plan) -> Int {
  claim result == resemblance.stray_on_tile(layer, tile, pigment, wanted)

  paint = layer.tiles.get(tile) else return 0
  var total = 0
  for index, depth in paint.depths {
    if depth > 0 and wanted.is_stray(Int(pigment), Cell { tile, index }) { total += opacity(depth) }
  }

  total
}

// The same for each square that has any. That's slower, so a survey does without it.
fn stray_by_square(road: Pavement, wanted: Plan) -> Map<Square, Int> {
  var totals = Map<Square, Int>()
  for pigment, layer in road.layers {
    for tile, paint in layer.tiles {
      for index, depth in paint.depths {
        if depth == 0 { continue }
        cell = Cell { tile, index }
        if wanted.is_stray(pigment, cell) {
          totals.get_or_insert(Square.around(cell), 0) += opacity(depth)
        }
      }
    }
  }

  totals
}

pub table Grade | letter: Str | remark: Str {
  a             | "A"         | "The inspector wants a copy for the office wall."
  b             | "B"         | "Crisp work, give or take a few souvenirs."
  c             | "C"         | "It passes, from a sufficient height."
  d             | "D"         | "The drivers have added some ideas of their own."
  f             | "F"         | "The inspector asks whether this is the right intersection."
}

pub table grade_for(resemblance: Percent) -> Grade {
  90..=100 => :a
  78..=89  => :b
  65..=77  => :c
  45..=64  => :d
  else     => :f
}
