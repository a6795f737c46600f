// Tries the rules on random traffic, seeing only what a user sees.

import corridors { Findings, Options, Point }
import random
import /src/plane { point }
import ./helpers { Paths, distance_to_line, spot_at, stories, toward, usual }
import ./traffic { Kind, eastbound_herds, some_options, some_paths }

const radius = usual.radius

// The moves that are made in a corridor, each pointing the way that its center line should.
fn moves_in(found: Findings, number: Int) -> List<Point> {
  var moves = List<Point>()
  for journey in found.journeys {
    for leg in journey.legs.filter(leg => leg.corridor == number) {
      for piece in journey.pieces[leg.first_piece..leg.end_piece] {
        moves.push(if leg.is_reversed { piece.start - piece.end } else { piece.end - piece.start })
      }
    }
  }

  moves
}

test "no two moves in a corridor are over 120 degrees apart" (seed: Int, kind: Kind) {
  found = corridors.find(some_paths(seed, kind), some_options(seed))
  for number, corridor in found.corridors {
    headings = moves_in(found, number).map(move => move / move.length())
    expect headings.all(a => headings.all(b => a.dot(b) >= -0.5 - 1e-9))
    expect corridor.direction.length().is_near(1.0, 1e-9)

    line = corridor.center_line
    expect (line[line.size - 1] - line[0]).dot(corridor.direction) > 0.0
  }
}

test "the corridors that the most journeys go through come first" (seed: Int, kind: Kind) {
  found = corridors.find(some_paths(seed, kind), some_options(seed))
  counts = List.filled_by(found.corridors.size, number => {
    found.journeys.count(journey => journey.legs.any(leg => leg.corridor == number))
  })

  expect counts.reversed().is_sorted()
}

fn spots_along(line: [Point]) -> List<Point> {
  line + List.filled_by(line.size - 1, i => line[i].mix(line[i + 1], 0.5))
}

test "a center line stays among its own paths" (seed: Int, ignore_direction: Bool) {
  paths = some_paths(seed, :commuters)
  for corridor in corridors.find(paths, Options { radius, ignore_direction }).corridors {
    expect 0.0 <= corridor.width <= corridor.max_width
    for spot in spots_along(corridor.center_line) {
      expect corridor.paths.any(path => distance_to_line(spot, paths[path]) <= 1.5 * radius)
    }
  }
}

test "a center line never runs through empty ground" (seed: Int, kind: Kind) {
  paths = some_paths(seed, kind)
  for corridor in corridors.find(paths, some_options(seed)).corridors {
    for spot in spots_along(corridor.center_line) {
      expect paths.any(path => distance_to_line(spot, path) <= 1.5 * radius)
    }
  }
}

test "each path that a corridor lists goes through it, and strays little" (seed: Int, kind: Kind) {
  expect_paths_go_through(some_paths(seed, kind), some_options(seed))
}

test "a path isn't listed on the strength of a slice that was trimmed away" {
  options = Options { radius, max_angle: 36.0, tolerance: 6.0, ignore_direction: true }
  expect_paths_go_through(some_paths(10889, :commuters), options)
}

fn expect_paths_go_through(paths: [List<Point>], options: Options) {
  found = corridors.find(paths, options)
  for number, corridor in found.corridors {
    for path in corridor.paths {
      journey = found.journeys[path]
      distances = journey.legs
        .filter(leg => leg.corridor == number)
        .flat_map(leg => copy journey.pieces[leg.first_piece..leg.end_piece])
        .map(piece => distance_to_line(piece.start.mix(piece.end, 0.5), corridor.center_line))

      expect distances.any(distance => distance <= corridor.max_width + radius)
      expect distances.all(distance => distance <= corridor.max_width + 7.0 * radius)
    }
  }
}

test "enough of a corridor's own paths pass every part of a center line" (seed: Int, kind: Kind) {
  (paths, options) = (some_paths(seed, kind), some_options(seed))
  for corridor in corridors.find(paths, options).corridors {
    reach = corridor.max_width + 1.5 * radius
    for spot in spots_along(corridor.center_line) {
      near = corridor.paths.count(path => distance_to_line(spot, paths[path]) <= reach)
      expect near >= options.min_paths
    }
  }
}

test "no point is farther than the tolerance from its simplified path" (seed: Int, kind: Kind) {
  paths = some_paths(seed, kind).filter(path => path.size >= 2)
  for i, journey in corridors.find(paths, Options { radius, tolerance: 3.0 }).journeys {
    simplified = [journey.pieces[0].start] + journey.pieces.map(piece => piece.end)
    expect paths[i].all(spot => distance_to_line(spot, simplified) <= 3.0 + 1e-9)
  }
}

// The part of a path between two positions.
fn part_of(path: [Point], from: F64, to: F64) -> List<Point> {
  var part: List<Point> = [spot_at(path, from)]
  for i, spot in path {
    if from < F64(i) < to { part.push(spot) }
  }

  part + [spot_at(path, to)]
}

test "a piece is where the path is, between the positions that it gives" (seed: Int, kind: Kind) {
  (paths, options) = (some_paths(seed, kind), some_options(seed))
  tolerance = (options.tolerance else 5.0) + 1e-9
  for i, journey in corridors.find(paths, options).journeys {
    for piece in journey.pieces {
      part = part_of(paths[i], piece.from, piece.to)
      expect (part[0] - piece.start).length() <= tolerance
      expect (part[part.size - 1] - piece.end).length() <= tolerance
      expect piece.length() <= 2.0 * radius + 1e-9

      // In between, the path may be one tolerance to the side and have backed up by two.
      reach = F64(5).sqrt() * tolerance
      expect part.all(spot => distance_to_line(spot, [piece.start, piece.end]) <= reach)
    }
  }
}

test "with no tolerance, a leg is as long as the part of the path it names" (
  seed: Int,
  kind: Kind,
) {
  paths = some_paths(seed, kind)
  for i, journey in corridors.find(paths, Options {
    ..some_options(seed),
    tolerance: 0.0,
  }).journeys {
    for leg in journey.legs {
      part = part_of(paths[i], leg.from, leg.to)
      var traveled = 0.0
      for k in 1..part.size { traveled += (part[k] - part[k - 1]).length() }
      expect leg.length.is_near(traveled, 1e-9)
    }
  }
}

test "the units don't matter" (seed: Int, kind: Kind, is_larger: Bool) {
  scale = F64(2).powi(if is_larger { 300 } else { -300 })
  paths = some_paths(seed, kind)
  plain = corridors.find(paths, usual)
  scaled = corridors.find(paths.map(path => path.map(spot => spot * scale)), Options {
    radius: radius * scale,
  })

  expect stories(scaled) == stories(plain)
  expect scaled.corridors.map(found => found.width / scale)
    == plain.corridors.map(found => found.width)
}

test "a straight shared road is found whole, wherever it is and whichever way it runs" (seed: Int) {
  var rng = random.new(seed)
  origin = point(rng.normal(), rng.normal()) * 5e6
  ahead = toward(7.0 * rng.float())
  length = 1.0 + 500.0 * rng.float()
  paths = Paths.filled_by(3 + rng.below(5), lane => {
    start = origin + ahead.perpendicular() * (4.0 * F64(lane))
    [start, start + ahead * length]
  })

  found = corridors.find(paths, usual)
  expect found.journeys.all(journey => "{journey}" == "corridor 0")
  expect found.corridors[0].length().is_near(length, 1e-3)
  expect found.corridors[0].width.is_near(4.0 * F64(paths.size - 1), 1e-3)
}

test "enough paths that go together all the way are never solo, whatever else goes by" (
  seed: Int,
  kind: Kind,
  others: Kind,
) {
  options = Options { ..some_options(seed), min_length: each(0.0, 1e100) }
  path = some_paths(~seed, kind).first() else return
  convoy = List.filled(options.min_paths, path)
  for journey in corridors.find(
    convoy + some_paths(seed, others),
    options,
  ).journeys[..convoy.size] {
    expect journey.legs.all(leg => leg.corridor is not none or leg.length == 0.0)
  }
}

// The greatest distance between two points of the paths.
fn breadth(paths: [List<Point>]) -> F64 {
  spots = paths.flat_map(path => copy path[..])
  spots.map(a => spots.map(b => (a - b).length()).max() else 0.0).max() else 0.0
}

test "however large the radius, no corridor is wider than all the traffic" (seed: Int, kind: Kind) {
  paths = some_paths(seed, kind)
  options = Options { ..some_options(seed), radius: each(100.0, 1e4), tolerance: 1.0 }
  limit = breadth(paths) + 1e-9
  for corridor in corridors.find(paths, options).corridors {
    expect corridor.max_width <= limit
    expect corridor.center_line.all(
      spot => paths.any(path => distance_to_line(spot, path) <= limit)
    )
  }
}

test "copies of a path that only goes forward have no width" (seed: Int) {
  var rng = random.new(seed), spot = point(0.0, 0.0)
  (stride, course) = (30.0 * rng.float(), 7.0 * rng.float())
  path = List.filled_by(2 + rng.below(30), _ => {
    ahead = toward(course + 0.5 * rng.float())
    spot += ahead * (0.1 + stride * rng.float())
    spot
  })

  found = corridors.find(List.filled(3, path), Options { radius, tolerance: 0.0 })
  expect found.corridors.size == 1 and found.corridors[0].max_width <= 1e-9
}

test "a corridor lies between the outermost paths that it lists" (seed: Int) {
  paths = eastbound_herds(seed)
  for corridor in corridors.find(paths, some_options(seed)).corridors {
    lanes = corridor.paths.map(path => paths[path][0].y).sorted_by(y => y)
    (lowest, highest) = (lanes[0] - 1e-9, lanes[lanes.size - 1] + 1e-9)
    expect corridor.max_width <= highest - lowest
    expect corridor.center_line.all(spot => lowest <= spot.y <= highest)
  }
}

const awkward = [
  0.0, 5e-324, 1e-160, 1e-100, 3e-100, 1.0, 1.5, -7.0, 1e16, 1.0000000000000064e16, 1e100, -1e100,
]

test "numbers at the limits of a float give a finite answer or a refusal" (seed: Int) {
  var rng = random.new(seed)
  values = rng.sample(awkward, 3)
  path = List.filled_by(rng.below(8), _ => point(values[rng.below(3)], values[rng.below(3)]))
  var options = Options {
    radius: [1e-100, 0.3, 1.0, 1e15, 1e99, 1e100][rng.below(6)],
    max_angle: [1e-300, 30.0, 60.0][rng.below(3)],
    tolerance: [0.0, 1.0, 1e100][rng.below(3)],
    ignore_direction: rng.chance(0.5),
    max_pieces: 2000,
  }

  farthest = path.map(spot => spot.max_abs_component()).max() else 0.0
  if farthest > 1e14 * options.radius {
    expect corridors.find(List.filled(3, path), options) fails :too_far_out(_)
    options.radius = farthest / 0.99e14
  }

  found = corridors.find(List.filled(3, path), options) catch :too_many_pieces(_) { return }
  for corridor in found.corridors {
    expect corridor.max_width.is_finite() and corridor.center_line.all(spot => spot.is_finite())
  }

  expect found.routes.all(route => route.length.is_finite())
  expect found.journeys.all(journey => journey.stages.all(stage => stage.length.is_finite()))
}
