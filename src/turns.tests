import /tests/helpers { by_steps, through }
import ./plane { point }

test "a straight path keeps only its ends" {
  expect find(List.filled_by(100, i => point(F64(i), F64(i % 2) * 0.9)), 1.0) == [0, 99]
}

test "a corner is kept exactly where it is" {
  corner = each(3, 16, 17, 40)
  path = List.filled_by(50, i => point(F64(min(i, corner)), F64(max(i - corner, 0))))
  expect find(path, 1.0) == [0, corner, 49]
}

test "a bump is kept only if it's higher than the tolerance" {
  path = through([(0, 0), (10, 2), (20, 0)])
  expect find(path, 2.0) == [0, 2]
  expect find(path, 1.9) == [0, 1, 2]
}

test "a closed loop keeps its corners" {
  expect find(through([(0, 0), (9, 0), (9, 9), (0, 9), (0, 0)]), 1.0) == [0, 1, 2, 3, 4]
}

test "doubling back along the same line is a turn" {
  expect find(through([(0, 0), (80, 0), (20, 0), (100, 0)]), 1.0) == [0, 1, 2, 3]
  expect find(through([(0, 0), (80, 0), (79, 0), (100, 0)]), 1.0) == [0, 3]
}

test "a path that stands still has no turns" {
  expect find(through([(5, 5)]), 1.0) == [0]
  expect find(through([(5, 5), (5, 5), (5, 5)]), 0.0) == [0, 2]
}

// Tries points all along the line, and so shares no formula with the code.
fn is_near_line(spot: Point, start: Point, end: Point, limit: F64) -> Bool {
  step = (end - start).length() / 400.0
  samples = List.filled_by(401, k => start.mix(end, F64(k) / 400.0))
  samples.any(sample => (sample - spot).length() <= limit + step)
}

test "no point is misplaced, and no turn is needless" (steps: List<(i8, i8)>, quarters: u8) {
  path = by_steps(steps)
  tolerance = F64(quarters) / 4.0

  turns = find(path, tolerance)
  for i in 1..turns.size {
    for spot in path[turns[i - 1]..turns[i]] {
      expect is_near_line(spot, path[turns[i - 1]], path[turns[i]], tolerance)
    }
  }

  for i in 2..turns.size {
    expect worst_misfit(path, turns[i - 2], turns[i], tolerance) is not none
  }
}

// The next two fail by running out of time, if the work grows faster than the path.
test "a long path with a regular sway is simplified promptly" {
  sway = [(-53, -26), (38, 21), (-15, 5), (35, 6), (57, 0), (27, -39)]
  path = through(List.filled_by(30_000, i => (30 * i + sway[i % 6].0, sway[i % 6].1)))
  expect find(path, 50.0).last() == path.size - 1
}

test "a long wait and then a widening search is simplified promptly" {
  corners = [(1, 0), (0, 1), (-1, 0), (0, -1)]
  search = List.filled_by(130_000, i => (corners[i % 4].0 * (i + 9), corners[i % 4].1 * (i + 9)))
  expect find(through(List.filled(132_000, (0, 0)) + search), 1.0).size == search.size + 1
}
