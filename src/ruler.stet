// The geometry that claims are stated in. It's written out in coordinates and calls none of the
// package's code, so that a slip there can't change what a claim means. Its floats round as usual.

import ./plane { Heading, Point }

pub spec fn dot(a: Point, b: Point) -> F64 { a.x * b.x + a.y * b.y }

pub spec fn length(start: Point, end: Point) -> F64 { dot(end - start, end - start).sqrt() }

// The heading of a move.
pub spec fn way(start: Point, end: Point) -> Heading { (end - start) / length(start, end) }

// Whether `spot` is within `limit` of some place on the straight run from `start` to `end`.
pub spec fn is_near_run(spot: Point, start: Point, end: Point, limit: F64) -> Bool {
  any along: F64 { is_near_place(spot, start, end, along, limit) }
}

// The same, for the place that's `along` from the run's start. A run too short to have a heading
// stays at its start.
pub spec fn is_near_place(spot: Point, start: Point, end: Point, along: F64, limit: F64) -> Bool {
  ahead = if length(start, end) >= 1e-150 { way(start, end) } else { Heading.zero() }
  0.0 <= along <= length(start, end) and length(spot - start, ahead * along) <= limit
}

pub spec fn is_near_line(spot: Point, line: [Point], limit: F64) -> Bool {
  opaque
  any i in 1..line.size { is_near_run(spot, line[i - 1], line[i], limit) }
}

// Whether both have a length of 1, and are at most 60 degrees apart.
pub spec fn are_within_60(a: Heading, b: Heading) -> Bool {
  dot(a, b) >= 0.5 and 0.999999 <= dot(a, a) <= 1.000001 and 0.999999 <= dot(b, b) <= 1.000001
}

// Whether two headings are at most 121 degrees apart, and so nowhere near opposite.
pub spec fn are_unopposed(a: Heading, b: Heading) -> Bool { dot(a, b) >= -0.51 }

pub proof fn one_axis_means_unopposed(a: Heading, b: Heading, axis: Heading) {
  require are_within_60(a, axis), are_within_60(b, axis)
  claim are_unopposed(a, b)

  // Multiplying out this square gives the claim.
  spec rest = a + b - axis
  prove dot(rest, rest) >= 0.0
}
