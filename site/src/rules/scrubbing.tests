import ./pavement { Pigment }
import ./roads { Arm, Route }
import ./vehicle { Pose }

fn cell(x: Int, y: Int) -> Cell {
  grid.cell_at(Vector(F64(x), F64(y))) else panic("off the map")
}

test "the strokes cover each cell of a square once" {
  square = each(Square { x: 0, y: 0 }, Square { x: 420, y: 300 }, Square { x: 1020, y: 660 })
  cells = List.filled_by(stroke_count, i => i).flat_map(stroke => cells_in(square, stroke))
  covered = Set.of(cells)
  expect cells.size == 60 * 60
  for i in 0..60 * 60 {
    expect covered.has(cell(square.x + i % 60, square.y + i / 60))
  }
}

test "old markings and tracks in their own color are left, and tracks in any other color go" {
  wanted = Plan([Arm.west])
  var road = plan.road_before_work([Arm.west])

  // This is on the east center line.
  for pigment in Pigment.all { road.layers[Int(pigment)].set_depth(cell(930, 357), 90) }
  for stroke in 0..stroke_count { wipe(Square { x: 900, y: 300 }, stroke, wanted, edit road) }
  expect Pigment.all.map(pigment => road.depth(cell(930, 357), pigment)) == [0, 90, 0, 0]
  expect road.depth(cell(931, 357), :yellow) == 70
}

test "a painter in reach of a stroke waits while a vehicle is over even a corner of it" {
  car = Vehicle(0, :car, Pose(:car, Route { arm: :west }, -300.0, each(27.0, 28.0)))
  var worker = Painter { name: :rosa, position: Vector(211.0, 355.0) }

  // The stroke reaches down to y = 375, and the car's side is at 374 or 375.
  is_ready = get_ready(edit worker, Square { x: 180, y: 360 }, 15, [car])
  expect is_ready == (car.pose.offset == 28.0)
  expect worker.activity == if is_ready { :scrubbing } else { :giving_way }
}
