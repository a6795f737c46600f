// Answers that are worse than a user would like, and that README.md warns of under Limits. If a
// change makes one of them better, bring both the test and README.md up to date.

import corridors { Findings, Options, Point }
import /src/plane { point }
import ./helpers { blur, three_abreast, through, usual }

fn degrees_of(way: Point) -> F64 { way.y.atan2(way.x).to_degrees() }

fn expect_route_lengths(found: Findings, lengths: [F64]) {
  expect found.routes.size == lengths.size
  for i, length in lengths { expect found.routes[i].length.is_near(length, 1.0) }
}

test "a corridor's direction can be far from the way that its center line runs" {
  paths = three_abreast([(0, 0), (1000, 0)], spacing: 1)
    + [through([(0, -5), (490, -5), (515, 7), (1000, 7)])]
  [road] = corridors.find(paths, usual).corridors else panic("expected one corridor")
  expect road.paths == [0, 1, 2, 3] and road.length().is_near(999.0, 1.0)

  line = road.center_line
  expect degrees_of(line[line.size - 1] - line[0]).abs() <= 1.0
  expect 25.0 <= degrees_of(road.direction) <= 26.0
}

test "at a corner, a broad herd's center lines swing to its outer edge" {
  paths = List.filled_by(41, i => {
    k = 5 * i - 100
    through([(0, k), (1000 - k, k), (1000 - k, 1000)])
  })

  found = corridors.find(paths, usual)
  expect found.corridors.size == 2
  expect found.corridors.all(corridor => corridor.width.is_near(200.0, 1.0))
  expect_route_lengths(found, [2231.0])
  expect found.journeys.all(journey => journey.stages.size == 1)

  line = found.corridors[found.routes[0].sections[0].corridor].center_line
  expect plane.distance(line[line.size - 1], point(1090.0, -95.0)) <= 1.0
}

fn noisy_lanes(noise: F64, min_length: F64) -> Findings {
  paths = [(0, 1), (15, 2)].flat_map(((y, seed)) => {
    blur(through(List.filled_by(201, k => (10 * k, y))), 10, noise, seed)
  })

  corridors.find(paths, Options { ..usual, min_length })
}

test "min_length keeps two close lanes that noise has left whole" {
  expect_route_lengths(noisy_lanes(2.5, each(0.0, 500.0)), [2001.0, 2002.0])
}

test "min_length can remove much of a busy road that noise has cut up" {
  all = noisy_lanes(3.0, 0.0)
  expect all.corridors.size == 39 and all.routes.size == 13

  long = noisy_lanes(3.0, 500.0)
  expect long.corridors.size == 20
  expect_route_lengths(long, [575.0, 575.0, 670.0, 670.0])
}
