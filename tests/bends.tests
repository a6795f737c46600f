// Busy roads that bend. Each is one route, and none of it is counted twice.

import corridors { Findings, Options, Point, Route }
import math { pi, tau }
import random { Rng }
import /src/plane { line_length, point }
import ./helpers { Paths, blur, toward, usual }

fn river() -> List<Point> {
  List.filled_by(301, k => point(10.0 * F64(k), 150.0 * (F64(k) / 15.0).sin()))
}

fn bend() -> List<Point> { List.filled_by(501, k => toward(F64(k) / 200.0) * 2000.0) }

fn laps() -> List<Point> { List.filled_by(241, k => toward(pi * F64(k) / 40.0) * 100.0) }

// Expects one route, and that both it and its corridors measure `length`, give or take a `share`.
fn only_route(found: Findings, length: F64, share: F64) -> Route {
  expect found.routes.size == 1
  expect found.routes[0].length.is_near(length, share * length)
  expect math.sum_of(found.corridors, corridor => corridor.length()).is_near(length, share * length)
  found.routes[0]
}

fn expect_whole_river(paths: Paths) {
  found = corridors.find(paths, usual)
  expect only_route(found, 3660.0, 0.05).paths_using_all.size == paths.size
  expect found.journeys.all(journey => journey.stages.size == 1)
  expect corridors.find(paths, Options { ..usual, min_length: 2000.0 }) == found
}

test "a river is one route, however many paths take it" {
  (count, noise) = each((10, 0.5), (30, 0.5), (100, 0.5), (1000, 0.5), (100, 0.0))
  expect_whole_river(blur(river(), count, noise))
}

test "a river is one route with other draws too" {
  expect_whole_river(blur(river(), 100, 0.5, each(1..=20)))
}

test "a busy bend is corridors in a row" {
  found = corridors.find(blur(bend(), 1000, 3.0), usual)
  order = only_route(found, 5000.0, 0.05).sections.map(section => section.corridor)
  places = List.filled_by(order.size, number => order.find(number) else panic("it has them all"))
  expect found.links.all(link => places[link.first] < places[link.second])
  expect found.journeys.count(journey => journey.stages.size == 1) >= 990
}

test "a bend with fewer paths is one route too" {
  found = corridors.find(blur(bend(), 100, 3.0, each(1..=20)), usual)
  _ = only_route(found, 5000.0, 0.05)
}

test "noisy laps make a ring that's as long as one lap" {
  paths = blur(laps(), 8, 2.0, each(1..=6))
  found = corridors.find(paths, usual)
  expect only_route(found, 628.0, 0.1).is_ring
  expect corridors.find(paths, Options { ..usual, min_length: 500.0 }) == found
  expect corridors.find(paths, Options { ..usual, min_length: 800.0 }).corridors.is_empty()
}

test "exact laps do too" {
  expect only_route(corridors.find(blur(laps(), 8, 0.0), usual), 628.0, 0.05).is_ring
}

// A road with a point every 10, which swings to either side on curves of ten radii or more.
fn winding_road(edit rng: Rng) -> List<Point> {
  (course, swing, phase) = (7.0 * rng.float(), 0.5 + 0.8 * rng.float(), 7.0 * rng.float())
  period = swing * (10.0 + 50.0 * rng.float())
  var spot = point(0.0, 0.0)
  List.filled_by(150, k => {
    spot += toward(course + swing * (F64(k) / period + phase).sin()) * 10.0
    spot
  })
}

// From 10 to 60 copies, each of which keeps its own place across the road, and may go backward.
fn traffic_on(line: [Point], ignore_direction: Bool, edit rng: Rng) -> Paths {
  var paths = blur(line, rng.between(10, 60), 2.5 * rng.float(), rng.between(1, 1_000_000))
  breadth = 8.0 * rng.float()
  for edit path in paths {
    aside = breadth * (rng.float() - 0.5)
    for k, edit spot in path {
      ahead = line[min(k + 1, line.size - 1)] - line[max(k - 1, 0)]
      spot += ahead.perpendicular() * (aside / ahead.length())
    }

    if ignore_direction and rng.chance(0.5) { path.reverse() }
  }

  paths
}

test "any winding road is one route of its own length" (seed: Int, ignore_direction: Bool) {
  var rng = random.new(seed)
  road = winding_road(edit rng)
  paths = traffic_on(road, ignore_direction, edit rng)
  found = corridors.find(paths, Options { ..usual, ignore_direction })
  expect not only_route(found, line_length(road), 0.05).is_ring
}

test "any ring is one route of its own length" (seed: Int, ignore_direction: Bool) {
  var rng = random.new(seed)
  (count, start) = (rng.between(63, 150), 7.0 * rng.float())
  around = 10.0 * F64(count)
  line =
    List.filled_by(2 * count + 1, k => toward(start + tau * F64(k) / F64(count)) * (around / tau))
  paths = traffic_on(line, ignore_direction, edit rng)
  expect only_route(
    corridors.find(paths, Options { ..usual, ignore_direction }),
    around,
    0.05,
  ).is_ring
}

test "paths that take just the same step across a busy bend aren't solo" {
  var stepper = river()
  stepper[each(20, 60, 100)] += point(-6.0, 6.0)
  paths = List.filled(3, stepper) + blur(river(), 100, 0.5)
  for journey in corridors.find(paths, usual).journeys[..3] {
    expect journey.legs.all(leg => leg.corridor is not none)
  }
}
