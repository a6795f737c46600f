import random
import ./src/plane { point }
import ./tests/helpers {
  Paths, arc, copies, rounded, stories, three_abreast, through, toward, usual,
}

test "paths that differ overall share a corridor in the middle" {
  found = find(
    [
      through([(0, 90), (100, 0), (300, 0), (400, 90)]),
      through([(100, -200), (100, 3), (300, 3), (300, 200)]),
      through([(-300, 6), (700, 6)]),
      through([(0, 500), (400, 500)]),
    ],
    usual,
  )

  expect stories(found) == List<Text>.filled(3, "solo, corridor 0, solo") + ["solo"]
  expect found.corridors.size == 1 and found.corridors[0].paths == [0, 1, 2]
  expect rounded(found.corridors[0].center_line) == [(100.0, 3.0), (300.0, 3.0)]
  expect found.corridors[0].width == 6.0
  expect found.journeys[2].legs.map(leg => leg.to.round_to(6)) == [0.4, 0.6, 1.0]
}

test "one path looping around can't make a corridor, or make up the numbers" {
  expect find([arc(100.0, 3600)], Options { ..usual, min_paths: 2 }).corridors.is_empty()
  expect find([arc(100.0, 3600), arc(102.0, 360)], usual).corridors.is_empty()
  expect not find([arc(100.0, 3600), arc(102.0, 360), arc(104.0, 360)], usual).corridors.is_empty()
}

test "opposite directions are kept apart unless direction is ignored" {
  road = three_abreast([(0, 0), (100, 0)]) + three_abreast([(100, 1), (0, 1)])
  apart = find(road, usual)
  expect apart.corridors.map(corridor => rounded(corridor.center_line))
    == [[(0.0, 2.0), (100.0, 2.0)], [(100.0, 3.0), (0.0, 3.0)]]

  together = find(road, Options { ..usual, ignore_direction: true })
  expect stories(together)
    == List<Text>.filled(3, "corridor 0") + List<Text>.filled(3, "corridor 0 reversed")
  expect together.corridors[0].width == 5.0
}

test "opposite directions don't add up to a corridor" {
  expect find(
    three_abreast([(0, 0), (100, 0)])[..2] + [through([(100, 1), (0, 1)])],
    usual,
  ).corridors.is_empty()
}

test "going out and back uses two corridors, or one twice" {
  paths = three_abreast([(0, 0), (100, 0), (0, 0)])
  expect stories(find(paths, usual))[0] == "corridor 0, corridor 1"
  expect stories(find(paths, Options {
    ..usual,
    ignore_direction: true,
  }))[0] is "corridor 0, corridor 0 reversed" | "corridor 0 reversed, corridor 0"
}

test "the corridor with the most paths comes first" {
  paths = three_abreast([(0, 0), (900, 0)])
    + three_abreast([(0, 90), (50, 90)])
    + [through([(0, 96), (50, 96)])]
  expect find(paths, usual).corridors.map(corridor => corridor.paths) == [[3, 4, 5, 6], [0, 1, 2]]
}

test "paths that go nowhere have journeys too" {
  expect find([], usual).journeys.is_empty()
  still = through([(1, 1), (1, 1)])
  expect stories(find([[], through([(1, 1)]), still, still, still], usual))
    == ["", "", "solo", "solo", "solo"]
}

test "options that make no sense are refused" {
  expect find([], Options { radius: each(0.0, -1.0, 1e-101, 1e101, F64.nan()) }) fails :bad_radius
  expect find([], Options { ..usual, min_paths: each(1, -1) }) fails :bad_min_paths
  expect find([], Options { ..usual, max_angle: each(0.0, 90.0, F64.nan()) }) fails :bad_max_angle
  expect find([], Options { ..usual, tolerance: each(-1.0, F64.nan()) }) fails :bad_tolerance
}

test "a slack that's given has to be from 0 to 1e100, and the default may be more" {
  bad = each(-1.0, F64.nan(), 1e101, F64.infinity())
  expect find([], Options { ..usual, slack: bad }) fails :bad_slack
  expect "{Problem.bad_slack}" == "slack has to be from 0 to 1e100"

  expect find([], Options { ..usual, slack: each(0.0, 1e100) }).journeys.is_empty()
  expect find([], Options { radius: 1e100 }).journeys.is_empty()
}

test "min_length has to be from 0 to 1e100" {
  bad = each(-1.0, -5e-324, F64.nan(), 1e101, F64.infinity())
  paths = three_abreast([(0, 0), (600, 0)])
  expect find(paths, Options { ..usual, min_length: bad }) fails :bad_min_length
  expect "{Problem.bad_min_length}" == "min_length has to be from 0 to 1e100"

  expect find([], Options { ..usual, min_length: each(0.0, -0.0, 1e100) }).journeys.is_empty()
}

test "a min_paths that no input could meet leaves every path solo" {
  options = Options { ..usual, min_paths: each(4, (1 << 56) + 1, Int.max_value()) }
  expect stories(find(three_abreast([(0, 0), (400, 0)]), options)) == ["solo", "solo", "solo"]
}

test "parallel paths share a corridor however small max_angle is" {
  paths = three_abreast([(0, 0), (each(100..110), 77)])
  options = Options { ..usual, max_angle: each(1e-7, 1e-300) }
  expect stories(find(paths, options)) == List<Text>.filled(3, "corridor 0")
}

test "a point that can't be measured is refused by its place" {
  bad = each(F64.nan(), F64.infinity(), -1e101)
  path = [point(0.0, 0.0), point(1.0, 1.0), each(point(bad, 0.0), point(0.0, bad))]
  expect find([[], copy path[..]], usual) fails :bad_point(Location { path: 1, index: 2 })
}

fn refusal(paths: [List<Point>], options: Options) -> Text {
  _ = find(paths, options) catch problem { return "{problem}" }
  "no refusal"
}

test "a refusal gives its first reason, and a bad option comes before a bad point" {
  (here, far, bad) = (point(0.0, 0.0), point(2e15, 0.0), point(F64.nan(), 0.0))
  expect refusal([], Options { radius: 0.0, min_paths: 1 })
    == "radius has to be from 1e-100 to 1e100"
  expect refusal([], Options { ..usual, min_paths: 1, max_angle: 0.0 })
    == "min_paths has to be at least 2"
  expect refusal([[here, bad]], Options { ..usual, tolerance: -1.0 })
    == "tolerance has to be from 0 to 1e100"
  expect refusal([[here, far, bad]], usual)
    == "point 2 of path 0 needs coordinates from -1e100 to 1e100"
  expect refusal([[here, far]], usual)
    == "point 1 of path 0 has a coordinate over 1e14 times the radius, where floats are too coarse: look for a stray point, raise radius or move the origin"
  expect refusal([[here, point(100.0, 0.0)], [here, point(1e9, 0.0)]], usual)
    == "path 1 takes the number of pieces over max_pieces: look for a stray point, or raise radius or max_pieces"
}

fn slanted_road_at(corner: F64) -> Paths {
  List.filled_by(3, _ => through([(0, 0), (64, 30)]).map(spot => spot + point(corner, corner)))
}

test "a road is found far from the origin, and refused where floats are too coarse" {
  fine = Options { radius: 0.3 }
  expect stories(find(slanted_road_at(2.9e13), fine)) == List<Text>.filled(3, "corridor 0")
  expect find(slanted_road_at(each(3.1e13, -1e16)), fine) fails :too_far_out(Location {
    path: 0,
    index: 0,
  })
}

test "max_pieces counts the pieces of all paths" {
  paths = three_abreast([(0, 0), (100, 0)])
  expect find(paths, Options { ..usual, max_pieces: 15 }).corridors.size == 1
  expect find(paths, Options { ..usual, max_pieces: 14 }) fails :too_many_pieces(2)
}

test "a shared ring is several corridors in a row, with nothing solo between them" {
  found = find([arc(100.0, 360), arc(104.0, 360), arc(108.0, 360)], usual)
  expect 3 <= found.corridors.size <= 6
  expect found.journeys.all(journey => journey.legs.all(leg => leg.corridor is not none))
}

test "noisy fixes don't break up a shared road" {
  var rng = random.new(each(0..10))
  paths = List.filled_by(6, lane => {
    List.filled_by(200, i => point(3.0 * F64(i) + rng.normal(), F64(lane) + rng.normal()))
  })

  found = find(paths, usual)
  expect stories(found) == List<Text>.filled(6, "corridor 0")
  expect found.corridors[0].center_line.all(spot => spot.y.is_near(2.5, 2.5))
}

test "a center line doesn't overshoot the file that's left when a broad herd stops" {
  herd = List.filled_by(100, i => through([(0, 9 * i), (99, 9 * i)]))
  file = copies(100, [(0, 0), (each(108..116), 0)])
  expect find(herd + file, usual).corridors[0].center_line.all(spot => spot.y >= -1e-9)
}

test "a corridor carries on where a broad herd stops, and the step counts toward its length" {
  herd = List.filled_by(40, i => through([(0, 9 * i), (100, 9 * i)]))
  [road] =
    find(herd + copies(3, [(0, 0), (300, 0)]), usual).corridors else panic("expected one corridor")
  expect 420.0 < road.length() < 460.0
}

test "a busy doorway is still a corridor when one path goes on from it to a longer one" {
  doorway = copies(100, [(0, 0), (15, 0)])
  road = three_abreast([(15, 0), (15, 200)])
  found = find(doorway + road + [through([(0, 0), (15, 0), (15, 200)])], usual)
  expect found.corridors.map(corridor => corridor.paths.size) == [101, 4]
  expect stories(found)[103] == "corridor 0, corridor 1"
}

test "a busy road isn't lost among paths that wander over it" {
  var rng = random.new(each(0..10))
  road = copies(50, [(0, 0), (300, 0)])
  wanderers = List.filled_by(100, _ => {
    var spot = point(300.0 * rng.float(), 100.0 * rng.float() - 50.0)
    List.filled_by(21, _ => {
      spot += point(rng.normal(), rng.normal()) * 12.0
      spot
    })
  })

  expect find(road + wanderers, usual).journeys[0].legs.all(leg => leg.corridor is not none)
}

test "a corridor is measured where its paths are, and not where they point" {
  crossing = [[(0, 0), (10, 2)], [(0, 1), (10, 1)], [(0, 2), (10, 0)]].map(ends => through(ends))
  expect find(crossing, Options { radius: 1000.0 }).corridors[0].max_width <= 2.0

  zigzag = through(List.filled_by(100, i => (13 * i, 6 * (i % 2))))
  for corridor in find(List.filled(3, zigzag), Options {
    radius: 100.0,
    tolerance: 0.0,
  }).corridors {
    expect corridor.max_width <= 6.0
  }
}

test "a herd that sets out from a corridor's very end doesn't bend it or widen it" {
  file = copies(3, [(0, 0), (100, 0)])
  herd = List.filled_by(40, i => through([(96, 6 + 4 * i), (196, 6 + 4 * i)]))
  few = copies(3, [(96, -6), (196, -6)])

  narrow = find(file + herd + few, usual).corridors[1]
  expect narrow.paths == [0, 1, 2] and narrow.max_width == 0.0
  expect rounded(narrow.center_line) == [(0.0, 0.0), (100.0, 0.0)]
}

test "short paths in a row, which share no ground, are no corridor" {
  in_a_row = [[(0, 0), (1, 0)], [(2, 0), (3, 0)], [(3, 0), (4, 0)]].map(ends => through(ends))
  expect find(in_a_row, usual).corridors.is_empty()
}

// Two paths that cross at their middles, each a single piece.
fn crossing_at(degrees: F64) -> Paths {
  half = toward(degrees.to_radians()) * 9.0
  [through([(-9, 0), (9, 0)]), [-half, half]]
}

test "paths share a corridor up to max_angle, and no further" {
  options = Options { ..usual, min_paths: 2, max_angle: each(5.0, 30.0, 55.0, 60.0) }
  expect find(crossing_at(options.max_angle - 0.1), options).corridors.size == 1
  expect find(crossing_at(options.max_angle + 0.1), options).corridors.is_empty()
}

test "paths share a corridor up to the radius apart, and no further" {
  (apart, count) = each((100, 1), (101, 0))
  paths = [0, apart].map(y => through([(0, y), (900, y)]))
  expect find(paths, Options { radius: 100.0, min_paths: 2 }).corridors.size == count
}

test "width is the median, and max_width is the greatest" {
  (wide, narrow) = (three_abreast([(0, 0), (300, 0)]), copies(3, [(0, 2), (400, 2)]))
  [road] = find(wide + narrow + [through([(100, -6), (140, -6)])], usual).corridors
    else panic("expected one corridor")
  expect road.width == 4.0 and road.max_width == 10.0
}

// Straight paths, 200 long, with their middles at the origin.
fn fan(headings: [F64]) -> Paths {
  headings.map(degrees => {
    half = toward(degrees.to_radians()) * 100.0
    [-half, half]
  })
}

test "a max_angle of 60 is honored in any order, and a wider one is refused" {
  var headings = [0.0, 35.0, 70.0]
  headings.swap(0, each(0..3))
  headings.swap(1, each(1..3))

  options = Options { radius: 100.0, max_angle: 60.0 }
  expect find(fan(headings), options).corridors.map(corridor => corridor.paths) == [[0, 1, 2]]
  expect find(fan(headings), Options {
    ..options,
    max_angle: each(60.5, 70.0, 85.0),
  }) fails :bad_max_angle

  expect "{Problem.bad_max_angle}" == "max_angle has to be over 0 and at most 60 degrees"
}

test "any max_angle is either honored or refused" {
  options = Options { ..usual, min_paths: 2, max_angle: F64(each(1..=180)) }
  found = find(crossing_at(options.max_angle - 0.1), options) catch :bad_max_angle { return }
  expect found.corridors.size == 1
}
