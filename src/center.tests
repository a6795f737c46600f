fn level(at: Int, y: F64, path_count: Size = 3) -> Profile {
  (entry, exit) = (point(F64(at), y), point(F64(at + 1), y))
  Profile { entry, exit, lowest: y - 0.5, highest: y + 0.5, width: 1.0, path_count }
}

test "a straight, slanted strand keeps its line and its ends" {
  profiles = List.filled_by(each(1, 2, 9), i => {
    Profile { ..level(i, F64(i)), exit: point(F64(i + 1), F64(i + 1)) }
  })

  line = line_through(profiles)
  expect line[0].x == 0.0 and line[line.size - 1].x == F64(profiles.size)
  expect line.all(spot => spot.y.is_near(spot.x, 1e-9))
}

test "a jump is spread over several profiles" {
  line = line_through(List.filled_by(10, i => level(i, if i < 5 { 0.0 } else { 10.0 })))
  for i in 1..line.size { expect (line[i].y - line[i - 1].y).abs() <= 2.0 + 1e-9 }
}

test "a few stragglers don't hook the end" {
  line = line_through([level(0, 0.0, 100), level(1, 0.0, 100), level(2, 0.0, 100), level(3, 10.0)])
  expect line.all(spot => spot.y.abs() < 2.0)
}

test "a sliver that rounding put in a slice of its own doesn't bend the line" {
  sliver = Profile { ..level(0, 8.0), entry: point(1.0 - 1e-12, 8.0) }
  expect line_through([sliver, level(1, 0.0), level(2, 0.0)]).all(spot => spot.y.abs() < 1e-9)
}
