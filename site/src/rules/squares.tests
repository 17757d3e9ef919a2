test "each point of the map is in the square that the nearest multiples of 60 give" (
  x: u16,
  y: u16,
) {
  point = Vector(F64(x % 1080) + 0.5, F64(y % 720) + 0.5)
  square = Square.at(point) else panic("it's on the map")
  expect square.x % 60 == 0 and square.y % 60 == 0 and square.bounds().gap_to(point) < 0.0
  expect square.bounds().size() == Vector(60.0, 60.0)
}

expect Square.at(Vector(419.9, 420.0)) == Square { x: 360, y: 420 }
expect Square.at(Vector(1080.0, 360.0)) is none and Square.at(Vector(-0.1, 360.0)) is none
