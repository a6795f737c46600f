// Roads that cross at well over `max_angle`, and the forks and merges that look a little like them.

import corridors { Link, Options }
import /src/shapes { through }
import ./scenes { Paths, usual }

// Three paths, each 1 higher than the last.
fn herd(corners: [(Int, Int)]) -> Paths {
  [0, 1, 2].map(k => through(corners.map(((x, y)) => (x, y + k))))
}

fn crossroads(turners: [Int]) -> Paths {
  herd([(0, 0), (1000, 0)])
    + herd([(200, -300), (800, 300)])
    + turners.map(k => through([(0, k), (500, k), (800, k + 300)]))
}

test "paths that turn at a crossroads cut neither road" {
  turners = [1, 0, 2][..each(1, 3)]
  found = corridors.find(crossroads(turners), usual)
  turning = List<Size>.filled_by(turners.size, i => 6 + i)

  expect found.corridors.map(corridor => corridor.paths)
    == [[0, 1, 2] + turning, [3, 4, 5] + turning]
  expect found.corridors[0].length().is_near(1000.0, 10.0)
  expect found.corridors[1].length().is_near(847.0, 10.0)
  expect found.routes.map(route => route.sections.size) == [1, 1]
  expect found.journeys[..6].all(journey => journey.legs.size == 1)
  expect found.links == [Link { first: 0, second: 1, paths: turning, trips: turning.size }]
}

test "herds that part and then cross have a branch each" {
  paths = [100, -100].flat_map(y => herd([
    (0, 0),
    (1000, 0),
    (1400, y),
    (1500, y),
    (1900, -y),
    (2500, -y),
  ]))
  found = corridors.find(paths, usual)
  expect found.routes.map(route => route.paths).sorted()
    == [[0, 1, 2], [0, 1, 2, 3, 4, 5], [3, 4, 5]]
  for route in found.routes {
    expect route.length.is_near(if route.paths.size == 6 { 1026.0 } else { 1530.0 }, 40.0)
  }

  expect found.journeys.all(journey => journey.stages.size == 2)

  long = corridors.find(paths, Options { ..usual, min_length: 1200.0 })
  expect long.routes.map(route => route.paths).sorted() == [[0, 1, 2], [3, 4, 5]]
}

test "a shallow fork is still three routes" {
  paths = [100, -100].flat_map(y => herd([(0, 0), (500, 0), (1000, y)]))
  expect corridors.find(paths, usual).routes.size == 3
}
