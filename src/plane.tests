test "running along means within 60 degrees, and moving" {
  (here, east) = (point(5.0, 5.0), point(1.0, 0.0))
  for degrees in [-179, -90, -61, -59, 0, 59, 61, 90, 180] {
    angle = F64(degrees).to_radians()
    expect runs_along(here, here + point(angle.cos(), angle.sin()), east) == (degrees.abs() < 60)
  }

  expect not runs_along(here, here, east)
}
