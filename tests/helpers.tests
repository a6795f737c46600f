// The helpers that tests share, both here and in src/. They suit a radius of 10.

import corridors { Findings, Options }
import /src/context { Context }
import /src/pieces
import /src/plane { Heading, Point, point }
import /src/segments { Closeness }

// Options.

pub const usual = Options { radius: 10.0 }
pub const either_way = Options { ..usual, ignore_direction: true }

// About what the usual options come to, for the tests of one stage of the search.
pub const close = Closeness {
  radius: 10.0,
  lengthwise: 5.0,
  cosine: 0.866,
  ignore_direction: false,
}

// Drawing paths.

pub type Paths = List<List<Point>>

pub fn through(corners: [(Int, Int)]) -> List<Point> {
  corners.map(((x, y)) => point(F64(x), F64(y)))
}

pub fn copies(count: Size, corners: [(Int, Int)]) -> Paths { List.filled(count, through(corners)) }

// Three copies of a path, each `spacing` higher than the last.
pub fn three_abreast(corners: [(Int, Int)], spacing: Int = 2) -> Paths {
  List.filled_by(3, i => through(corners.map(((x, y)) => (x, y + spacing * i))))
}

// Starts at the origin, and takes each step from where the last one ended.
pub fn by_steps(steps: [(i8, i8)]) -> List<Point> {
  var path: List<Point> = [point(0.0, 0.0)]
  for (x, y) in steps { path.push(path[path.size - 1] + point(F64(x), F64(y))) }
  path
}

pub fn toward(radians: F64) -> Heading { point(radians.cos(), radians.sin()) }

// Goes counterclockwise around the origin, from the positive x axis.
pub fn arc(radius: F64, degrees: Size) -> List<Point> {
  List.filled_by(degrees + 1, i => toward(F64(i).to_radians()) * radius)
}

// Cuts the paths into pieces, for the tests of one stage of the search.
pub fn context_of(
  paths: [List<Point>],
  closeness: Closeness = close,
  min_paths: Int = 3,
) -> Context {
  cut = paths.map(path => pieces.cut(path, 2.5, 20.0, 100_000) else panic("there's room"))
  Context(cut, closeness, min_paths)
}

// Noisy paths. These don't use `random`, so that a program in another language can repeat them.

const modulus = 2147483647

// The next two numbers of a Lehmer generator, for a point's x and y.
fn draw_pair(edit state: Int) -> (Int, Int) {
  x = state * 16807 % modulus
  state = x * 16807 % modulus
  (x, state)
}

// Copies of a line, with each coordinate off by up to `noise`.
pub fn blur(line: [Point], count: Size, noise: F64, seed: Int = 1) -> Paths {
  var state = seed
  List.filled_by(count, _ => line.map(spot => {
    (x, y) = draw_pair(edit state)
    spot + (point(F64(x), F64(y)) * 2.0 / F64(modulus) - point(1.0, 1.0)) * noise
  }))
}

// Paths along one road, with each coordinate off by a whole number up to `most`.
pub fn jittery_road(seed: Int, count: Size, most: Int) -> Paths {
  var state = seed
  List.filled_by(count, _ => List.filled_by(126, i => {
    (x, y) = draw_pair(edit state)
    point(F64(8 * i + x % (2 * most + 1) - most), F64(y % (2 * most + 1) - most))
  }))
}

// Reading answers.

// Each journey, as it prints.
pub fn stories(found: Findings) -> List<Text> { found.journeys.map(journey => "{journey}") }

pub fn route_lengths(found: Findings) -> List<F64> {
  found.routes.map(route => route.length.round_to(6))
}

pub fn compass(found: Findings, corridor: Size) -> Str {
  way = found.corridors[corridor].direction
  if way.x.abs() > way.y.abs() {
    if way.x > 0.0 { "east" } else { "west" }
  } else {
    if way.y > 0.0 { "north" } else { "south" }
  }
}

pub fn rounded(line: [Point]) -> List<(F64, F64)> {
  line.map(spot => (spot.x.round_to(6), spot.y.round_to(6)))
}

pub fn distance_to_line(spot: Point, line: [Point]) -> F64 {
  var least = F64.infinity()
  for i in 1..line.size {
    step = line[i] - line[i - 1]
    share = if step.length() == 0.0 { 0.0 } else { (spot - line[i - 1]).dot(step) / step.dot(step) }
    least = min(least, (line[i - 1].mix(line[i], share.clamp(0.0, 1.0)) - spot).length())
  }

  least
}

// The place that a position such as 2.5 names.
pub fn spot_at(path: [Point], position: F64) -> Point {
  step = min(position.floor().to_int() else panic("it's finite"), path.size - 2)
  path[step].mix(path[step + 1], position - F64(step))
}
