// Segments as a sweep sees them, in coordinates that run along their bundle.

import ./plane { Heading, Point }
import ./segments { Segment }

// A bundle's own coordinates, in which x runs along its axis.
pub data Frame { origin: Point, axis: Heading }

pub fn Frame.turn(self, step: Point) -> Point { plane.point(@axis.dot(step), @axis.cross(step)) }

pub fn Frame.place(self, spot: Point) -> Point { @turn(spot - @origin) }

pub fn Frame.to_plane(self, spot: Point) -> Point { @origin + spot.rotate(@axis) }

pub fn Frame.track(self, id: Size, segment: Segment) -> Track {
  (start, end) = (@place(segment.start), @place(segment.end))
  heading = @turn(segment.heading)
  if heading.x > 0.0 { return Track { id, path: segment.path, start, end, heading } }
  Track { id, path: segment.path, start: end, end: start, heading: -heading }
}

// Segment number `id`, turned if need be so that it heads toward greater x.
pub data Track { id: Size, path: Size, start: Point, end: Point, heading: Heading }

pub fn Track.middle_x(self) -> F64 { (@start.x + @end.x) / 2.0 }

pub fn Track.nearest_x(self, x: F64) -> F64 { x.clamp(@start.x, @end.x) }

pub fn Track.shortfall(self, x: F64) -> F64 { (x - @nearest_x(x)).abs() }

// The y of the track's line at `x`, which may be past its ends.
pub fn Track.offset_at(self, x: F64) -> F64 { @start.y + (x - @start.x) * @heading.y / @heading.x }

// How far `b` is to the left of `a` at `x`. A slice cuts slanted tracks at a slant, which would
// make them look farther apart than they are.
pub fn gap(a: Track, b: Track, x: F64) -> F64 {
  (b.offset_at(x) - a.offset_at(x)) * (a.heading.x + b.heading.x) / 2.0
}
