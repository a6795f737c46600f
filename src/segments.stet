// Compares pieces by sideways distance, lengthwise distance and angle.

import ./plane { Heading, Point }

// A piece of path number `path`, in the form that suits comparing.
pub data Segment { path: Size, start: Point, end: Point, heading: Heading, length: F64 }

pub fn Segment.new(path: Size, start: Point, end: Point) -> Segment {
  Segment {
    path,
    start,
    end,
    heading: plane.heading(start, end),
    length: plane.distance(start, end),
  }
}

// Whether each of `ids` is a position in a list of `count` items.
pub spec fn are_under(ids: [Size], count: Int) -> Bool {
  every id in ids { id < count }
}

// Whether there are `size` labels, and each is none or a number under `count`.
pub spec fn are_labels(labels: [Size?], size: Int, count: Int) -> Bool {
  labels.size == size and every label in labels {
    if label is some(number) { number < count }
  }
}

pub fn Segment.middle(self) -> Point { (@start + @end) * 0.5 }

// How far `spot` is to either side of the segment's line.
fn Segment.sideways_to(self, spot: Point) -> F64 { @heading.cross(spot - @middle()).abs() }

// How far `spot` is past the segment's nearer end. It's negative if `spot` is alongside.
fn Segment.lengthwise_to(self, spot: Point) -> F64 {
  @heading.dot(spot - @middle()).abs() - @length / 2.0
}

// How close two segments have to be to count as neighbors. `radius` is the limit sideways, and
// `cosine` is that of the widest angle.
pub data Closeness { radius: F64, lengthwise: F64, cosine: F64, ignore_direction: Bool }

// The cosine of the angle between two headings.
pub fn Closeness.alignment(self, a: Heading, b: Heading) -> F64 {
  if @ignore_direction { a.dot(b).abs() } else { a.dot(b) }
}

// Whether the segment may be part of a corridor that runs along `axis`.
pub fn Closeness.may_join(self, segment: Segment, axis: Heading) -> Bool {
  plane.may_join(segment.start, segment.end, axis, @ignore_direction)
}

// Each distance is measured from both segments, so the order of the two doesn't matter.
pub fn Closeness.are_neighbors(self, a: Segment, b: Segment) -> Bool {
  cosine = @alignment(a.heading, b.heading)
  cosine >= @cosine and @is_within_reach(a, b, cosine) and @is_within_reach(b, a, cosine)
}

// The lengthwise distance is the gap between `a` and the shadow that `b` casts on its line.
fn Closeness.is_within_reach(self, a: Segment, b: Segment, cosine: F64) -> Bool {
  a.sideways_to(b.middle()) <= @radius
    and a.lengthwise_to(b.middle()) - cosine * b.length / 2.0 <= @lengthwise
}

// Whether `other` is a neighbor that runs beside the middle of `segment`. One that only meets it
// end to end doesn't make the place any busier.
pub fn Closeness.accompanies(self, other: Segment, segment: Segment) -> Bool {
  @are_neighbors(other, segment) and other.lengthwise_to(segment.middle()) <= @lengthwise
}
