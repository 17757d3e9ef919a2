import ./helpers { cell }
import ./vector { Vector }

test "a fresh coat is wet for fourteen seconds" {
  var pavement = Pavement()
  pavement.coat(cell(30, 50), :white, 100)
  expect pavement.layers[0].is_wet(cell(30, 50), 519)
  expect not pavement.layers[0].is_wet(cell(30, 50), 520)
  expect not pavement.layers[0].is_wet(cell(31, 50), 100)
}

test "a driver sees the thickest paint, and nothing of the faintest" {
  var pavement = Pavement()
  spot = cell(30, 50)
  pavement.layers[Int(Pigment.red)].set_depth(spot, 4)
  expect pavement.color_at(spot) is none
  pavement.layers[Int(Pigment.red)].set_depth(spot, 5)
  expect pavement.color_at(spot) == :red
  pavement.coat(spot, :yellow, 0)
  expect pavement.color_at(spot) == :yellow
}

test "each point of the map has its own cell, and no other point has one" (x: i16, y: i16) {
  point = Vector(F64(x % 1200), F64(y % 800))
  found = grid.cell_at(point) else {
    expect point.x < 0.0 or point.y < 0.0 or point.x >= 1080.0 or point.y >= 720.0
    return
  }

  expect grid.corner_of(found.tile) + Vector(F64(found.index % 24), F64(found.index / 24)) == point
}
