import ./helpers { cell }
import ./pavement { Pigment }

// A yellow bar from x = 20 to 27, painted at tick 0.
fn road_with_bar() -> Pavement {
  var road = Pavement()
  for x in 20..28 {
    for y in 0..20 { road.coat(cell(x, y), :yellow, 0) }
  }

  road
}

fn drive_across(edit road: Pavement, now: u32) {
  var tire = Tire(4, Vector(0.5, 10.0))
  tire.roll(Vector(1000.5, 10.0), edit road, now)
}

test "a wet bar is printed again at each turn of the wheel, fainter each time" {
  var road = road_with_bar()
  drive_across(edit road, 10)
  expect [22, 66, 110, 154].map(x => road.depth(cell(x, 10), :yellow)) == [120, 20, 17, 14]

  // There's nothing before the bar, between its prints, beside the tire or in another color.
  expect [cell(10, 10), cell(50, 10), cell(66, 12)].all(bare => road.depth(bare, :yellow) == 0)
  expect road.depth(cell(66, 10), :white) == 0
}

test "a dry bar stays where it is" {
  var road = road_with_bar()
  drive_across(edit road, pavement.drying_time)
  expect road == road_with_bar()
}

test "wherever a tire wanders, the road never has more paint than was laid" (path: List<(u8, u8)>) {
  var road = road_with_bar(), tire = Tire(6, Vector(0.5, 10.0))
  for (x, y) in path { tire.roll(Vector(F64(x % 64), F64(y % 32)), edit road, 10) }
  for pigment in Pigment.all {
    total = road.layers[Int(pigment)].tiles.values().sum(tile => tile.depths.sum(d => Int(d)))
    carried = tire.films[Int(pigment)].spots.sum(load => Int(load))
    expect total + carried == if pigment == :yellow { 8 * 20 * 240 } else { 0 }
  }
}
