// Decides which ends of corridors are joined, and which of those joints a route may go through.

import ./ends { End }
import ./links { Link, are_among }
import ./network { Corridor, have_lines }
import ./options as choices { Options }
import ./plane { Point }

// The cosine of 150 degrees, less enough that rounding can't put just that angle over the limit.
const sharpest_cosine = -0.8660254037844386 - 1e-12

// An end of a link's first corridor, and an end of its second.
type Joint = (End, End)

// Whether enough paths take a link that leaves by the end `a` and arrives at `b`. Those are a last
// point and a first, unless direction is ignored.
pub spec fn is_traveled(a: End, b: End, links: [Link], options: Options) -> Bool {
  (options.ignore_direction or (a.is_last and not b.is_last)) and any link in links {
    link.first == a.line and link.second == b.line and link.paths.size >= options.min_paths
  }
}

// The straight distance between two ends.
pub fn gap(a: End, b: End, corridors: [Corridor]) -> F64 {
  proved require a.line < corridors.size, b.line < corridors.size, have_lines(corridors)

  plane.distance(spot_of(a, corridors), spot_of(b, corridors))
}

fn spot_of(end: End, corridors: [Corridor]) -> Point {
  proved require end.line < corridors.size, have_lines(corridors)

  line = corridors[end.line].center_line
  line[if end.is_last { line.size - 1 } else { 0 }]
}

// Maps each end to the one that it's joined to, if neither has another joint.
pub fn mates_of(corridors: [Corridor], links: [Link], options: Options) -> Map<End, End> {
  proved require have_lines(corridors), are_among(links, corridors.size)
  claim every a, b in result {
    b.line < corridors.size
      and (is_traveled(a, b, links, options) or is_traveled(b, a, links, options))
  }

  var joints = List<Joint>()
  for link in links {
    invariant every (a, b) in joints { is_traveled(a, b, links, options) }

    if joint_of(link, corridors, options) is some(joint) { joints.push(joint) }
  }

  var counts = Map<End, Int>()
  for (a, b) in joints {
    counts.increment(a)
    counts.increment(b)
  }

  var mates = Map<End, End>()
  for (a, b) in joints {
    if counts.get(a) == 1 and counts.get(b) == 1 {
      mates[a] = b
      mates[b] = a
    }
  }

  mates
}

fn joint_of(link: Link, corridors: [Corridor], options: Options) -> Joint? {
  proved require link.first < corridors.size, link.second < corridors.size, have_lines(corridors)
  claim if result is some((a, b)) {
    a.line == link.first
      and b.line == link.second
      and link.paths.size >= options.min_paths
      and (options.ignore_direction or (a.is_last and not b.is_last))
  }

  if link.paths.size < options.min_paths { return none }
  cosine = corridors[link.first].direction.dot(corridors[link.second].direction)
  if cosine < sharpest_cosine and not options.ignore_direction { return none }

  out = End { line: link.first, is_last: true }
  into = End { line: link.second, is_last: false }
  (a, b) = if options.ignore_direction { closest(out, into, corridors) } else { (out, into) }
  if gap(a, b, corridors) <= choices.slack(options) { (a, b) } else { none }
}

// The closest ends of the two corridors. The given ones win a tie.
fn closest(a: End, b: End, corridors: [Corridor]) -> Joint {
  proved require a.line < corridors.size, b.line < corridors.size, have_lines(corridors)
  claim result.0.line == a.line and result.1.line == b.line

  var best = (a, b)
  for other in [(a, b.opposite()), (a.opposite(), b), (a.opposite(), b.opposite())] {
    if gap(other.0, other.1, corridors) < gap(best.0, best.1, corridors) { best = other }
  }

  best
}
