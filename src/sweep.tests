import /tests/helpers { context_of, distance_to_line, rounded, three_abreast, through }
import ./plane { point }

// Sweeps all the paths' pieces eastward, as one bundle.
fn sweep_east(paths: [List<Point>]) -> List<Strand> {
  context = context_of(paths)
  bundle = Bundle { axis: point(1.0, 0.0), members: List.filled_by(context.size(), id => id) }

  strands(context, bundle)
}

test "the center line runs down the middle, from end to end" {
  [strand] = sweep_east(three_abreast([(0, 0), (103, 0)])) else panic("expected one strand")
  expect rounded(strand.center_line) == [(0.0, 2.0), (103.0, 2.0)]
  expect strand.width == 4.0 and strand.max_width == 4.0
  expect strand.members.size == 18
}

test "width is measured across the flow, and not across the axis" {
  [strand] = sweep_east(three_abreast([(0, 0), (80, 60)])) else panic("expected one strand")
  expect strand.width.is_near(4.0 * 0.8, 1e-9)
}

test "the center line follows a bend" {
  [strand] = sweep_east(three_abreast([(0, 0), (100, 30), (200, 0)])) else panic("expected one")
  expect distance_to_line(point(100.0, 32.0), strand.center_line) < 3.0
}

test "a strand stops where too few paths are left" {
  paths = [[(0, 0), (300, 0)], [(0, 2), (300, 2)], [(101, 4), (199, 4)]].map(pair => through(pair))
  [strand] = sweep_east(paths) else panic("expected one strand")
  expect rounded(strand.center_line) == [(101.0, 2.0), (199.0, 2.0)]
}

test "a fork ends the trunk and starts two branches" {
  found = sweep_east(
    three_abreast([(0, 0), (100, 0), (300, 40)]) + three_abreast([(0, 1), (100, 1), (300, -40)])
  )
  ends = found.map(strand => rounded(strand.center_line)[strand.center_line.size - 1])
  expect ends.size == 3 and ends[1..] == [(300.0, -38.0), (300.0, 42.0)]
  expect 100.0 < ends[0].0 < 150.0
}

test "two flows that merge end there" {
  found = sweep_east(
    three_abreast([(0, 40), (200, 0), (300, 0)]) + three_abreast([(0, -40), (200, 1), (300, 1)])
  )
  expect found.map(strand => strand.center_line[0].x < 1.0) == [true, true, false]
}

test "a path with many laps has no more pull than any other" {
  laps = through(List.filled_by(41, i => (100 * (i % 2), 6)))
  [strand] = sweep_east([through([(0, 0), (100, 0)]), through([(0, 3), (100, 3)]), laps])
    else panic("expected one strand")
  expect rounded(strand.center_line) == [(0.0, 3.0), (100.0, 3.0)]
}

test "a path's laps count as their average" {
  laps = through([(0, 3), (100, 3), (100, 9), (0, 9)])
  context = context_of([through([(0, 0), (100, 0)]), through([(0, 3), (100, 3)]), laps])
  var level: List<Size> = List.filled_by(context.size(), id => id)
  level.retain(id => context.segments[id].heading.y == 0.0)
  [strand] = strands(context, Bundle { axis: point(1.0, 0.0), members: level })
    else panic("expected one strand")
  expect rounded(strand.center_line) == [(0.0, 3.0), (100.0, 3.0)] and strand.width == 9.0
}
