test "running along means within 60 degrees, and moving" {
  (here, east) = (point(5.0, 5.0), point(1.0, 0.0))
  for degrees in [-179, -90, -61, -59, 0, 59, 61, 90, 180] {
    angle = F64(degrees).to_radians()
    expect runs_along(here, here + point(angle.cos(), angle.sin()), east) == (degrees.abs() < 60)
  }

  expect not runs_along(here, here, east)
}

test "a move has an exact heading, or is too short to have any" {
  size = each(5e-324, 1e-170, 3e-162, 1e-160, 1e-151, 1e-149, 1e-100, 1e99)
  (here, east) = (point(0.0, 0.0), point(1.0, 0.0))
  steep = point(size, 5.0 * size)
  expect heading(here, steep).length().is_near(if size < 1e-150 { 0.0 } else { 1.0 }, 1e-15)
  expect not runs_along(here, steep, east)
  expect runs_along(here, point(size, 0.0), east) == (size > 1e-150)
}
