test "neighbors may be a radius apart sideways, and half of that lengthwise" {
  limits = closeness(Options { radius: 8.0 })
  expect limits.radius == 8.0 and limits.lengthwise == 4.0
}

test "slack is four radii unless it's given" {
  expect slack(Options { radius: 8.0 }) == 32.0
  expect slack(Options { radius: 8.0, slack: 0.0 }) == 0.0
}
