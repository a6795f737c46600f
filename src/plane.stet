// Points on a plane, and the little geometry that the other modules share.

import vectors
import ./ruler

pub type Point = vectors.Vec2<F64>

// A vector of length 1, or of length 0 for something that doesn't move.
pub type Heading = vectors.Vec2<F64>

// A shorter move counts as standing still. Its square would lose its digits, and its heading too.
const shortest_move = 1e-150

pub fn point(x: F64, y: F64) -> Point { Point { x, y } }

pub fn distance(a: Point, b: Point) -> F64 { (b - a).length() }

pub fn line_length(line: [Point]) -> F64 {
  var total = 0.0
  for i in 1..line.size { total += distance(line[i - 1], line[i]) }
  total
}

pub fn heading(start: Point, end: Point) -> Heading {
  length = distance(start, end)
  if length >= shortest_move { (end - start) / length } else { Heading.zero() }
}

// Whether a move from `start` to `end` heads within 60 degrees of `axis`. This is what it means for
// a piece to run along a corridor.
pub fn runs_along(start: Point, end: Point, axis: Heading) -> Bool {
  claim if result { ruler.are_within_60(ruler.way(start, end), axis) }

  way = heading(start, end)
  end.dot(axis) > start.dot(axis) and way.dot(axis) >= 0.5 and is_unit(way) and is_unit(axis)
}

// A dot product is a cosine only if both vectors pass this.
fn is_unit(way: Heading) -> Bool { 0.999999 <= way.dot(way) <= 1.000001 }

// Whether a move from `start` to `end` may be part of a corridor that runs along `axis`.
pub fn may_join(start: Point, end: Point, axis: Heading, ignore_direction: Bool) -> Bool {
  runs_along(start, end, axis) or (ignore_direction and runs_along(end, start, axis))
}

// A move and its exact reverse never both run along a corridor, whichever way that points.
pub proof fn opposites_stay_apart(start: Point, end: Point, axis: Heading) {
  claim not (may_join(start, end, axis, false) and may_join(end, start, axis, false))
}
