const on_center_line = Vector(60.0, 360.0)

test "a finished marking takes a cone, unless a painter is picked to touch it up" {
  var current = Shift(:sunday, 1)
  expect at(on_center_line, current, :usual) == :job(:paint(0), :otis)
  current.send(:otis, 0)
  expect at(on_center_line, current, :usual) == :order(:paint(0))
  while not current.crew.orders.is_empty() { _ = current.advance() }
  expect at(on_center_line, current, :usual) == :road
  expect at(on_center_line, current, :painter(:rosa)) == :job(:paint(0), :rosa)
  current.knock_off()
  expect at(on_center_line, current, :painter(:rosa)) == :road
}

test "a half-painted marking is a job again as soon as it's called off" {
  var current = Shift(:sunday, 1)
  current.send(:otis, 0)
  while not current.crew.has_wet_paint(current.now) { _ = current.advance() }
  current.call_off(:paint(0))
  expect at(on_center_line, current, :usual) == :job(:paint(0), :otis)
}

test "with Scrub on, chalk is just part of a square, until the painters stop" {
  var current = Shift(:sunday, 1)
  job = Job.scrub(Square { x: 60, y: 360 })
  expect at(on_center_line, current, :scrub(none)) == :job(job, :otis)
  expect at(on_center_line, current, :scrub(:rosa)) == :job(job, :rosa)
  current.send(:otis, 0)
  expect at(on_center_line, current, :scrub(none)) == :job(job, :rosa)
  current.put_cone(on_center_line, none)
  expect at(on_center_line, current, :scrub(none)) == :cone(on_center_line)
  current.put_back_cone(on_center_line)
  current.knock_off()
  expect at(on_center_line, current, :scrub(none)) == :nothing
}
