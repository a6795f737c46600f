// Crowds that come near each other without being neighbors, and crowds with a large minimum. If a
// search compares each piece with each of a crowd, these fail by running out of steps.

import corridors { Options, Point }
import random
import /src/plane { point }
import ./helpers { Paths, blur, copies, either_way, through, toward, usual }

fn shuttle(a: Point, b: Point) -> List<Point> {
  List.filled_by(40_000, i => if i % 2 == 0 { a } else { b })
}

test "two shuttles that meet end to end" {
  paths = [shuttle(point(0.0, 0.0), point(20.0, 0.0)), shuttle(point(20.0, 0.0), point(40.0, 0.0))]
  expect corridors.find(paths, usual).corridors.is_empty()
}

test "two robots that jitter where they're parked, while a third drives by" {
  parked = [0.0, 12.0].map(x => shuttle(point(x, 0.0), point(x + 0.1, 0.0)))
  options = Options { ..usual, tolerance: 0.0 }
  expect corridors.find(parked + [through([(0, 50), (100, 50)])], options).corridors.is_empty()
}

test "a crowded road that bends too far for one corridor" {
  road = copies(20_000, [(0, 0), (60, 0), (75, 13), (82, 31)])
  found = corridors.find(road, Options { ..usual, tolerance: 0.0 })
  expect found.corridors.size >= 1 and found.corridors[0].paths.size == 20_000
}

// Paths a thousandth apart, which are all each other's neighbors.
fn fleet(length: F64) -> Paths {
  List.filled_by(10_000, k => [0.0, length].map(x => point(x, F64(k) / 1000.0)))
}

test "a twentieth or a half of a large fleet as the minimum" {
  (length, min_paths) = each((1000.0, 500), (100.0, 5000))
  found = corridors.find(fleet(length), Options { ..usual, min_paths })
  expect found.corridors.map(corridor => corridor.paths.size) == [10_000]
}

test "a large minimum, met or not, in a scattered fleet that goes both ways" {
  var rng = random.new(1)
  (degrees, min_paths, ignore_direction, count) =
    each((20.0, 2000, false, 2), (135.0, 4000, true, 1), (270.0, 20_001, true, 0))
  ahead = toward(degrees.to_radians())
  paths = List.filled_by(20_000, k => {
    ends = if k % 2 == 0 { [0.0, 110.0] } else { [110.0, 0.0] }
    ends.map(x => point(x + 3.0 * rng.float(), 5.0 * rng.float()).rotate(ahead))
  })

  found = corridors.find(paths, Options { ..usual, min_paths, ignore_direction })
  expect found.corridors.size == count
}

test "robots that are parked in one place, with scattered fixes" {
  (count, fixes) = each((10, 80_000), (8000, 100))
  found = corridors.find(blur(List.filled(fixes, point(0.0, 0.0)), count, 8.0), usual)
  expect found.journeys.sum(journey => journey.pieces.size) > 530_000
}

// Don't give these tests a `set_time_limit`. That lifts the limit on steps, which is what they
// check.
fn expect_prompt_milling(spread: F64, options: Options) {
  var rng = random.new(1)
  count = (320_000.0 / spread).to_int() else panic("it's small")
  paths =
    List.filled_by(10, _ => List.filled_by(count, _ => point(rng.normal(), rng.normal()) * spread))
  expect corridors.find(paths, options).journeys.sum(journey => journey.pieces.size) > 280_000
}

test "paths that mill about, with a narrow max_angle" {
  expect_prompt_milling(5.0, Options { ..usual, max_angle: 5.0 })
}

test "paths that mill about, with a wide max_angle" {
  expect_prompt_milling(5.0, Options { ..usual, max_angle: 60.0 })
}

test "paths that mill about, with direction ignored" { expect_prompt_milling(5.0, either_way) }

test "paths that mill about, and roam farther" { expect_prompt_milling(20.0, usual) }
