import /tests/helpers { distance_to_line, toward }

test "running along means within 60 degrees, and moving" {
  (here, east) = (point(5.0, 5.0), point(1.0, 0.0))
  for degrees in [-179, -90, -61, -59, 0, 59, 61, 90, 180] {
    angle = F64(degrees).to_radians()
    expect runs_along(here, here + toward(angle), east) == (degrees.abs() < 60)
  }

  expect not runs_along(here, here, east)
}

test "a move has an exact heading, or is too short to have any" {
  size = each(5e-324, 1e-170, 3e-162, 1e-160, 1e-151, 1e-149, 1e-100, 1e99)
  (here, east) = (point(0.0, 0.0), point(1.0, 0.0))
  steep = point(size, 5.0 * size)
  expect heading(here, steep).length().is_near(if size < 1e-150 { 0.0 } else { 1.0 }, 1e-15)
  expect not runs_along(here, steep, east)
  expect runs_along(here, point(size, 0.0), east) == (size > 1e-150)
}

test "a spot is near a line just when some part of it is" (corners: List<(i8, i8)>, x: i8, y: i8) {
  line = corners.map(corner => point(F64(corner.0), F64(corner.1)))
  (spot, east) = (point(F64(x), F64(y)), point(1.0, 0.0))
  least = distance_to_line(spot, line)
  expect is_near_line(spot, line, east, least + 1e-9) == (line.size >= 2)
  expect not is_near_line(spot, line, east, least - 1e-9)
}
