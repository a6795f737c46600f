// Roads whose paths wobble.

import corridors { Options, Point }
import random
import /src/plane { point }
import ./helpers { copies, jittery_road, through, toward, usual }

test "one road with jitter is one corridor" {
  (seed, count, most) = each((2, 20, 5), (1, 50, 4))
  found = corridors.find(jittery_road(seed, count, most), usual)
  expect found.corridors.map(corridor => corridor.paths.size) == [count]
  expect 990.0 <= found.corridors[0].length() <= 1020.0
}

test "paths that take just the same step across a road aren't solo" {
  road = copies(10, [(0, 4), (1000, 4)])
  convoy = copies(3, [(0, 0), (500, 0), (500, 8), (1000, 8)])
  for journey in corridors.find(road + convoy, Options { ..usual, tolerance: 1.0 }).journeys {
    expect journey.legs.all(leg => leg.corridor is not none)
  }
}

test "paths that take the same step in different strides, or the other way, aren't solo" (
  seed: Int,
  ignore_direction: Bool,
) {
  var rng = random.new(seed), paths = copies(10, [(0, 4), (200, 4)])
  for _ in 0..3 {
    strides = rng.between(1, 5)
    step = List.filled_by(strides + 1, i => point(100.0, 8.0 * F64(i) / F64(strides)))
    var path = through([(0, 0)]) + step + through([(200, 8)])
    if ignore_direction and rng.chance(0.5) { path.reverse() }
    paths.push(path)
  }

  angle = 7.0 * rng.float()
  turned = paths.map(path => path.map(spot => spot.rotate(toward(angle))))
  found = corridors.find(turned, Options { ..usual, tolerance: 0.0, ignore_direction })
  expect found.journeys.all(journey => journey.legs.all(leg => leg.corridor is not none))
}

test "jitter makes no short corridor with other draws either" {
  for corridor in corridors.find(jittery_road(each(1..=30), 20, 5), usual).corridors {
    expect corridor.length() >= 20.0
  }
}

test "paths that step aside alike, and stay on their road, make no other corridor" (
  seed: Int,
  ignore_direction: Bool,
) {
  var rng = random.new(seed)
  var paths = List.filled_by(rng.between(3, 8), lane => through([(0, lane), (400, lane)]))
  for _ in 0..rng.between(1, 4) {
    (x, y) = (F64(rng.between(40, 360)), F64(rng.between(0, 2)))
    step = if rng.chance(0.5) { 3.0 } else { -3.0 }
    for _ in 0..rng.between(3, 8) {
      corners = [point(0.0, y + step), point(x, y + step), point(x, y), point(400.0, y)]
      paths.push(corners.map(spot => spot + point(rng.float(), rng.float()) * 0.2))
    }
  }

  angle = 7.0 * rng.float()
  turned = paths.map(path => path.map(spot => spot.rotate(toward(angle))))
  found = corridors.find(turned, Options { ..usual, tolerance: 0.0, ignore_direction })
  expect found.corridors.map(corridor => corridor.paths.size) == [paths.size]
}

test "a short stretch that leaves the road is a corridor, though no two paths are quite alike" {
  (line, count) = each(
    (through([(0, 0), (15, 0), (15, 200)]), 2),
    (through([(0, 0), (200, 0), (200, 16), (216, 16), (216, 0), (400, 0)]), 4),
    (through([(0, 0), (40, 0), (0, 0), (39, 0)]), 2),
  )
  paths = List.filled_by(10, i => line.map(spot => spot + point(0.1, 0.1) * F64(i)))
  found = corridors.find(paths, usual)
  expect found.corridors.size >= count
  expect found.journeys.all(journey => journey.legs.all(leg => leg.corridor is not none))
}

test "a side road isn't lost with the wobbles that lead into it" {
  side_road = List.filled_by(5, i => through([(0, i), (500, i), (530, 80 + i)]))
  found = corridors.find(jittery_road(each(1..=5), 50, 5) + side_road, usual)
  for journey in found.journeys[50..] {
    expect journey.legs[journey.legs.size - 1].corridor is not none
  }
}
