// Lanes side by side, and the paths that go between them.

import corridors { Findings, Options, Point }
import random
import /src/plane { point }
import ./helpers { Paths, copies, rounded, stories, through, toward, usual }

// `count` paths along y = 0, and then as many along y = 15.
fn two_lanes(count: Size, length: Int) -> Paths {
  [0, 15].flat_map(y => copies(count, [(0, y), (length, y)]))
}

fn corridors_of(found: Findings, path: Size) -> List<Size> {
  found.journeys[path].legs.filter_map(leg => leg.corridor)
}

test "one path that changes lanes cuts neither" {
  changer = through([(0, 0), (450, 0), (550, 15), (1000, 15)])
  found = corridors.find(two_lanes(5, 1000) + [changer], usual)
  expect found.corridors.size == 2
  expect found.journeys[..10].all(journey => journey.legs.size == 1)

  (lower, upper) = (corridors_of(found, 0)[0], corridors_of(found, 5)[0])
  expect found.corridors[lower].paths == [0, 1, 2, 3, 4, 10]
  expect found.corridors[upper].paths == [5, 6, 7, 8, 9, 10]
  for (number, y) in [(lower, 0.0), (upper, 15.0)] {
    expect 990.0 <= found.corridors[number].length() <= 1010.0
    expect found.corridors[number].center_line.all(spot => spot.y.is_near(y, 3.0))
  }

  story = "{found.journeys[10]}".replace("solo, ", "")
  expect story == "corridor {lower}, corridor {upper}" and found.journeys[10].legs.size <= 3
}

test "four paths that change lanes at different places cut neither" {
  changers = [(300, 0), (700, 15), (1100, 0), (1500, 15)].map(((x, y)) => {
    through([(0, y), (x, y), (x + 100, 15 - y), (2000, 15 - y)])
  })

  found = corridors.find(two_lanes(18, 2000) + changers, usual)
  expect found.corridors.map(corridor => corridor.paths.size) == [22, 22]
  expect found.journeys[..36].all(journey => journey.legs.size == 1)
}

test "a path that runs between two lanes all the way makes them one corridor" {
  between = through([(0, 0), (1000, 0)]).map(spot => spot + point(0.0, 7.5))
  found = corridors.find(two_lanes(5, 1000) + [between], usual)
  expect found.corridors.map(corridor => corridor.paths.size) == [11]
}

test "lanes stay whole, however a few paths at a time cross between them" (
  seed: Int,
  ignore_direction: Bool,
) {
  var rng = random.new(seed)
  (min_paths, lane_count) = (rng.between(2, 4), rng.between(2, 3))
  (size, spacing) = (min_paths + rng.below(3), 2.0 * rng.float())
  breadth = spacing * F64(size - 1)
  pitch = breadth + 10.5 + 15.0 * rng.float()

  var paths = List.filled_by(lane_count * size, i => {
    y = pitch * F64(i / size) + spacing * F64(i % size)
    [0.0, 900.0].map(x => point(x, y))
  })

  for place in [150.0, 400.0, 650.0] {
    lower = pitch * F64(rng.below(lane_count - 1))
    for _ in 0..rng.below(min_paths) {
      var (a, b) = (lower + breadth * rng.float(), lower + pitch + breadth * rng.float())
      if rng.chance(0.5) { (a, b) = (b, a) }
      from = place + 30.0 * rng.float()
      to = from + 120.0 * rng.float()
      paths.push([point(0.0, a), point(from, a), point(to, b), point(900.0, b)])
    }
  }

  angle = 7.0 * rng.float()
  for edit path in paths {
    path = path.map(spot => spot.rotate(toward(angle)))
    if ignore_direction and rng.chance(0.5) { path.reverse() }
  }

  found = corridors.find(paths, Options { ..usual, min_paths, ignore_direction, tolerance: 1.0 })
  expect found.corridors.size == lane_count
  for i, journey in found.journeys[..lane_count * size] {
    expect journey.legs.size == 1
    lane = found.corridors[corridors_of(found, i)[0]]
    expect lane.paths.all(path => path / size == i / size or path >= lane_count * size)
  }
}

test "a path that wavers on its way across cuts neither lane" {
  changer =
    through([(0, 0), (300, 0), (350, 7), (400, 2), (500, 13), (550, 8), (600, 15), (999, 15)])
  found = corridors.find(two_lanes(5, 1000) + [changer], Options { ..usual, tolerance: 1.0 })
  expect found.corridors.map(corridor => corridor.paths.size) == [6, 6]
}

test "lanes stay whole when every path changes lanes somewhere" {
  paths = List.filled_by(12, i => {
    (x, y) = (200 + 200 * i, 15 * (i % 2))
    through([(0, y), (x, y), (x + 100, 15 - y), (2800, 15 - y)])
  })

  expect corridors.find(paths, usual).corridors.map(corridor => corridor.paths.size) == [12, 12]
}

test "min_paths paths that cross at one place do join the lanes" {
  changers =
    List.filled_by(3, i => through([(0, 0), (450 + 9 * i, 0), (550 + 9 * i, 15), (1000, 15)]))
  found = corridors.find(two_lanes(5, 1000) + changers, usual)
  expect found.corridors.map(corridor => corridor.paths.size) == [13, 8, 8, 5, 5]
}

// A path that comes in on one side of y = 0, runs `offset` from it, and goes out on either side.
fn through_trunk(offset: Int, way_in: Int, way_out: Int) -> List<Point> {
  (far, near) = (offset + 60, offset * way_in)
  through([(0, far * way_in), (200, near), (500, near), (700, far * way_out)])
}

test "herds that come together and part again share a trunk, whoever changes sides" {
  spacing = each(0, 1, 4, 8)
  herds =
    [-1, 1].flat_map(side => List.filled_by(5, i => through_trunk(4 + spacing * i, side, side)))
  paths = herds + List.filled(each(0, 1, 2), through_trunk(4, -1, 1))
  found = corridors.find(paths, usual)
  expect found.corridors.size == 5 and found.corridors[0].paths.size == paths.size
  expect found.corridors[0].length() >= 300.0
}

test "a path that starts and ends between two lanes joins them, since it changes none" {
  found = corridors.find(two_lanes(5, 1000) + [through([(50, 7), (950, 7)])], usual)
  expect found.corridors[0].paths.size == 11 and found.corridors[0].length() >= 900.0
}

test "a broad herd is one corridor, unless it's too thin for min_paths" {
  herd = List.filled_by(100, k => through([(0, 8 * k), (1000, 8 * k)]))
  [road] = corridors.find(herd, usual).corridors else panic("expected one corridor")
  expect rounded(road.center_line) == [(0.0, 396.0), (1000.0, 396.0)]
  expect road.width.is_near(792.0, 1.0) and road.paths.size == 100

  thin = corridors.find(herd, Options { ..usual, min_paths: 4 })
  expect thin.corridors.is_empty() and stories(thin).all(story => story == "solo")
}

test "a path that only swerves toward the next lane cuts both" {
  swerver = through([(0, 0), (400, 0), (450, 7), (550, 7), (600, 0), (1000, 0)])
  found = corridors.find(two_lanes(5, 1000) + [swerver], usual)
  expect found.routes.map(route => route.sections.size) == [1, 1, 1, 1, 1]
  expect found.corridors[0].paths.size == 11 and found.corridors[0].length().is_near(55.0, 1.0)
  expect found.journeys.all(journey => journey.legs.size == 3)
}

test "a path that swerves cuts neither lane, if it changes lanes later" {
  swerver =
    through([(0, 0), (200, 0), (250, 7), (350, 7), (400, 0), (700, 0), (800, 15), (1000, 15)])
  found = corridors.find(two_lanes(5, 1000) + [swerver], usual)
  expect found.corridors.map(corridor => corridor.paths.size) == [6, 6]
  expect found.corridors.all(corridor => corridor.length().is_near(1000.0, 1.0))
  expect found.journeys[..10].all(journey => journey.legs.size == 1)
}
