// Draws a smooth center line through a strand's sections. Their own centers jump sideways whenever
// a path joins or leaves, and most of all at the ends, where few paths are left.

import math
import ./lanes { Section }
import ./plane { Point, point }

// How many sections on either side have a say in a point. Two make one radius.
const reach = 2

pub fn line_through(sections: [Section]) -> List<Point> {
  require not sections.is_empty()

  var line: List<Point> = [fitted(sections, 0, sections[0].entry.x)]
  for at, section in sections { line.push(fitted(sections, at, section.middle().x)) }
  line.push(fitted(sections, sections.size - 1, sections[sections.size - 1].exit.x))
  line
}

// The point at `x` on the straight line that best fits the sections around number `at`. A plain
// average would pull the ends of a slanted corridor off their course.
fn fitted(sections: [Section], at: Size, x: F64) -> Point {
  require at < sections.size

  nearby = sections[max(at - reach, 0)..min(at + reach + 1, sections.size)]
  if nearby.all(section => weight(section) == 0.0) { return point(x, sections[at].middle().y) }

  mean = point(weighted_mean(nearby, spot => spot.x), weighted_mean(nearby, spot => spot.y))
  spread = weighted_mean(nearby, spot => (spot.x - mean.x) * (spot.x - mean.x))
  if spread == 0.0 { return point(x, mean.y) }

  slope = weighted_mean(nearby, spot => (spot.x - mean.x) * (spot.y - mean.y)) / spread

  // After a large jump, the line would carry on past the sections and into empty ground.
  (lowest, highest) = sideways_range(nearby)
  point(x, (mean.y + (x - mean.x) * slope).clamp(lowest, highest))
}

fn sideways_range(sections: [Section]) -> (F64, F64) {
  var lowest = F64.infinity(), highest = -F64.infinity()
  for section in sections {
    lowest = min(lowest, min(section.entry.y, section.exit.y))
    highest = max(highest, max(section.entry.y, section.exit.y))
  }

  (lowest, highest)
}

// Averages over both ends of each section.
fn weighted_mean(sections: [Section], value_of: fn(Point) -> F64) -> F64 {
  total = math.sum_of(sections, section => 2.0 * weight(section))
  math.sum_of(
    sections,
    section => weight(section) / total * (value_of(section.entry) + value_of(section.exit)),
  )
}

// How much travel there is in a section.
fn weight(section: Section) -> F64 { F64(section.path_count) * (section.exit.x - section.entry.x) }
