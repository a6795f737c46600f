// Points on a plane, and the little geometry that the other modules share.

import vectors
import ./ruler

pub type Point = vectors.Vec2<F64>

// A vector of length 1, or of length 0 for something that doesn't move.
pub type Heading = vectors.Vec2<F64>

// A shorter move counts as standing still. Its square would lose its digits, and its heading too.
const shortest_move = 1e-150

// The cosine of 60 degrees, which is as far as a piece may head from its corridor's direction.
pub const joining_cosine = 0.5

// For a distance that's far more radii than `options.check` lets in. The prover can't rule that
// out, since it doesn't follow floats over 1e60.
pub fn out_of_scale() -> never { panic("no coordinate is over 1e14 radii") }

pub fn point(x: F64, y: F64) -> Point { Point { x, y } }

pub fn distance(a: Point, b: Point) -> F64 { (b - a).length() }

pub fn line_length(line: [Point]) -> F64 {
  var total = 0.0
  for i in 1..line.size { total += distance(line[i - 1], line[i]) }
  total
}

pub fn heading(start: Point, end: Point) -> Heading {
  length = distance(start, end)
  if length >= shortest_move { (end - start) / length } else { Heading.zero() }
}

// Whether `spot` is within `limit` of the line. If it is, and the line runs along `axis`, a binary
// search nearly always shows that.
pub fn is_near_line(spot: Point, line: [Point], axis: Heading, limit: F64) -> Bool {
  claim if result { ruler.is_near_line(spot, line, limit) }

  if line.size < 2 { return false }
  abreast = line.partition_point(corner => (corner - spot).dot(axis) < 0.0).clamp(1, line.size - 1)
  if is_near_run(spot, line[abreast - 1], line[abreast], limit) { return true }

  for i in 1..line.size {
    if is_near_run(spot, line[i - 1], line[i], limit) { return true }
  }

  false
}

fn is_near_run(spot: Point, start: Point, end: Point, limit: F64) -> Bool {
  claim if result { ruler.is_near_run(spot, start, end, limit) }

  (way, length) = (heading(start, end), distance(start, end))
  along = min(max((spot - start).dot(way), 0.0), length)
  is_near = distance(spot - start, way * along) <= limit
  prove if is_near { ruler.is_near_place(spot, start, end, along, limit) }
  is_near
}

// Whether a move from `start` to `end` heads within 60 degrees of `axis`. This is what it means for
// a piece to run along a corridor.
pub fn runs_along(start: Point, end: Point, axis: Heading) -> Bool {
  claim if result { ruler.are_within_60(ruler.way(start, end), axis) }

  way = heading(start, end)
  end.dot(axis) > start.dot(axis)
    and way.dot(axis) >= joining_cosine
    and is_unit(way)
    and is_unit(axis)
}

// A dot product is a cosine only if both vectors pass this.
fn is_unit(way: Heading) -> Bool { 0.999999 <= way.dot(way) <= 1.000001 }

// Whether a move from `start` to `end` may be part of a corridor that runs along `axis`.
pub fn may_join(start: Point, end: Point, axis: Heading, ignore_direction: Bool) -> Bool {
  runs_along(start, end, axis) or (ignore_direction and runs_along(end, start, axis))
}
