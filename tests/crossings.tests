// Roads that cross at well over `max_angle`, and the forks and merges that look a little like them.

import corridors { Findings, Link, Options, Point }
import random { Rng }
import /src/plane { point }
import ./helpers { Paths, blur, three_abreast, through, toward, usual }

fn crossroads(turners: [Int]) -> Paths {
  three_abreast([(0, 0), (1000, 0)], spacing: 1)
    + three_abreast([(200, -300), (800, 300)], spacing: 1)
    + turners.map(k => through([(0, k), (500, k), (800, k + 300)]))
}

test "paths that turn at a crossroads cut neither road" {
  turners = [1, 0, 2][..each(1, 3)]
  found = corridors.find(crossroads(turners), usual)
  turning = List<Size>.filled_by(turners.size, i => 6 + i)

  expect found.corridors.map(corridor => corridor.paths)
    == [[0, 1, 2] + turning, [3, 4, 5] + turning]
  expect found.corridors[0].length().is_near(1000.0, 10.0)
  expect found.corridors[1].length().is_near(847.0, 10.0)
  expect found.routes.map(route => route.sections.size) == [1, 1]
  expect found.journeys[..6].all(journey => journey.legs.size == 1)
  expect found.links == [Link { first: 0, second: 1, paths: turning, trips: turning.size }]
}

test "herds that part and then cross have a branch each" {
  paths = [100, -100].flat_map(y => {
    three_abreast([(0, 0), (1000, 0), (1400, y), (1500, y), (1900, -y), (2500, -y)], spacing: 1)
  })

  found = corridors.find(paths, usual)
  expect found.routes.map(route => route.paths).sorted()
    == [[0, 1, 2], [0, 1, 2, 3, 4, 5], [3, 4, 5]]
  for route in found.routes {
    expect route.length.is_near(if route.paths.size == 6 { 1026.0 } else { 1530.0 }, 40.0)
  }

  expect found.journeys.all(journey => journey.stages.size == 2)

  long = corridors.find(paths, Options { ..usual, min_length: 1200.0 })
  expect long.routes.map(route => route.paths).sorted() == [[0, 1, 2], [3, 4, 5]]
}

test "a shallow fork is still three routes" {
  paths = [100, -100].flat_map(y => three_abreast([(0, 0), (500, 0), (1000, y)], spacing: 1))
  expect corridors.find(paths, usual).routes.size == 3
}

test "a wide fork or merge is no crossing, though its arms run across each other's lines" {
  (left, right) = each((20.0, -20.0), (25.0, -40.0), (0.0, 40.0), (40.0, -40.0))
  var paths = [left, right].flat_map(degrees => List.filled_by(3, k => {
    [point(-400.0, 0.0), point(0.0, 0.0), toward(degrees.to_radians()) * 300.0].map(
      spot => spot + point(0.0, F64(k))
    )
  }))

  if each(false, true) { paths = paths.map(path => path.reversed()) }
  expect corridors.find(paths, usual).routes.size == 3
}

// Each path that goes straight on is in one route all the way, with none from another road.
fn expect_apart(found: Findings, roads: [List<Size>]) {
  for road in roads {
    expect road.all(path => found.journeys[path].stages.size == 1)
    route = found.journeys[road[0]].stages[0].route else panic("the road is solo")
    expect roads.flat_map(other => other.filter(path => found.routes[route].paths.has(path)))
      == road
  }
}

// The paths from `first`, and the `count - 1` after it.
fn numbers(first: Size, count: Size) -> List<Size> { List.filled_by(count, i => first + i) }

// A path that comes to the origin one way, and leaves it another.
fn by_way_of(before: Point, after: Point, shift: Point) -> List<Point> {
  [before * -300.0, point(0.0, 0.0), after * 300.0].map(spot => spot + shift)
}

fn some_shift(breadth: F64, edit rng: Rng) -> Point {
  toward(7.0 * rng.float()) * (breadth * rng.float())
}

test "any two roads that cross well over max_angle stay apart, however many paths turn" (
  seed: Int,
  ignore_direction: Bool,
) {
  var rng = random.new(seed)
  (min_paths, max_angle) = (rng.between(2, 5), F64(rng.between(1, 60)))
  degrees = (max_angle + 15.0 + [0.0, 20.0 * rng.float()][rng.below(2)]) * [-1.0, 1.0][rng.below(2)]
  (course, breadth, count) = (7.0 * rng.float(), 4.0 * rng.float(), min_paths + rng.below(3))
  (a, b) = (toward(course), toward(course + degrees.to_radians()))

  // The first path gives its bundle an axis, so a turning one comes first half of the time.
  first = rng.below(2)
  ways = List.filled(first, (a, b))
    + List.filled(count, (a, a))
    + List.filled(count, (b, b))
    + List.filled(rng.below(12), (a, b))
    + List.filled(rng.below(12), (b, a))
  var paths = ways.map(((before, after)) => by_way_of(before, after, some_shift(breadth, edit rng)))
  for edit path in paths {
    if ignore_direction and rng.chance(0.5) { path.reverse() }
  }

  found = corridors.find(paths, Options { ..usual, min_paths, max_angle, ignore_direction })
  expect_apart(found, [numbers(first, count), numbers(first + count, count)])
}

test "any two roads that cross stay apart, if they were one road before" (seed: Int) {
  var rng = random.new(seed)
  (rise, ahead) = ((22.5 + 20.0 * rng.float()).to_radians().tan(), toward(7.0 * rng.float()))
  (count, spacing) = (rng.between(3, 8), 3.0 * rng.float())
  paths = [100.0, -100.0].flat_map(y => List.filled_by(count, k => {
    corners = [(0.0, 0.0), (600.0, 0.0), (1000.0, y), (1100.0, y), (1100.0 + 200.0 / rise, -y)]
    corners.map(((x, height)) => point(x, height + spacing * F64(k)).rotate(ahead))
  }))

  found = corridors.find(paths, usual)
  expect found.routes.map(route => route.paths).sorted()
    == [numbers(0, count), numbers(0, 2 * count), numbers(count, count)]
}

// The same path, with a point every 10 or so.
fn with_points(corners: [Point]) -> List<Point> {
  List.filled_by(
    61,
    i => corners[min(i / 30, 1)].mix(
      corners[min(i / 30, 1) + 1],
      F64(i - 30 * min(i / 30, 1)) / 30.0,
    ),
  )
}

test "slight noise doesn't join roads that cross at 45 degrees" {
  (a, b, seed) = (toward(0.0), toward(F64(45).to_radians()), each(1..=40))
  paths = [(a, a), (b, b), (a, b), (b, a)].flat_map(((before, after)) => {
    line = with_points(by_way_of(before, after, point(0.0, 0.0)))
    blur(line, 3, 0.5, 1000 * seed + Int(before == a) + 2 * Int(after == a))
  })

  expect_apart(corridors.find(paths, usual), [numbers(0, 3), numbers(3, 3)])
}

test "paths that cut the corner take no stretch out of the road that they turn into" {
  (a, b) = (toward(0.0), toward(F64(each(48, 52, 56)).to_radians()))
  cutters = List.filled_by(each(1, 2, 5), k => {
    [a * -300.0, a * -20.0, b * 20.0, b * 300.0].map(spot => spot + point(0.0, 0.1 * F64(k)))
  })

  paths = [a, b].flat_map(way => List.filled_by(3, k => by_way_of(way, way, point(0.0, F64(k)))))
  found = corridors.find(paths + cutters, Options { ..usual, tolerance: 1.0 })
  expect_apart(found, [numbers(0, 3), numbers(3, 3)])
  expect found.corridors.size == 2
}

test "three roads can cross at one place" {
  ways = [0.0, 35.0, -35.0].map(degrees => toward(degrees.to_radians()))
  roads = ways.flat_map(way => List.filled_by(3, k => by_way_of(way, way, point(0.0, F64(k)))))
  turners = ways[1..].map(way => by_way_of(ways[0], way, point(0.0, 1.0)))
  found = corridors.find(roads + turners, Options { ..usual, max_angle: 15.0 })
  expect_apart(found, [numbers(0, 3), numbers(3, 3), numbers(6, 3)])
}

// Two roads that cross at a right angle, and `count` paths that turn by a slip lane.
fn slip_lane(count: Size) -> Paths {
  three_abreast([(0, 0), (1000, 0)], spacing: 1)
    + List.filled_by(3, k => through([(500 + k, -500), (500 + k, 500)]))
    + List.filled_by(count, k => through([(0, k), (400, k), (500 + k, 100), (500 + k, 500)]))
}

test "a slip lane that min_paths paths take is a road of its own" {
  found = corridors.find(slip_lane(3), usual)
  expect found.routes.size == 4 and found.routes[3].paths == [6, 7, 8]
  for i, length in [416.0, 1000.0, 585.0, 119.0] {
    expect found.routes[i].length.is_near(length, 1.0)
  }
}

test "a slip lane that fewer take is solo" {
  found = corridors.find(slip_lane(2), usual)
  expect found.corridors.size == 2 and found.links.is_empty()
  expect found.corridors.all(corridor => corridor.length().is_near(1000.0, 1.0))
  expect found.journeys[6..].all(journey => "{journey}" == "corridor 0, solo, corridor 1")
}
