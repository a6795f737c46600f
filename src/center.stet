// Draws a smooth center line through a strand's profiles. Their own centers jump sideways whenever
// a path joins or leaves, and most of all at the ends, where few paths are left.

import math
import ./plane { Point, point }
import ./profiles { Profile }

// How many profiles on either side have a say in a point. Two make one radius.
const reach = 2

pub fn line_through(profiles: [Profile]) -> List<Point> {
  require not profiles.is_empty()

  var line: List<Point> = [fitted(profiles, 0, profiles[0].entry.x)]
  for at, profile in profiles { line.push(fitted(profiles, at, profile.middle().x)) }
  line.push(fitted(profiles, profiles.size - 1, profiles[profiles.size - 1].exit.x))
  line
}

// The point at `x` on the straight line that best fits the profiles around number `at`. A plain
// average would pull the ends of a slanted corridor off their course.
fn fitted(profiles: [Profile], at: Size, x: F64) -> Point {
  require at < profiles.size

  nearby = profiles[max(at - reach, 0)..min(at + reach + 1, profiles.size)]
  if nearby.all(profile => weight(profile) == 0.0) { return point(x, profiles[at].middle().y) }

  mean = point(weighted_mean(nearby, spot => spot.x), weighted_mean(nearby, spot => spot.y))
  spread = weighted_mean(nearby, spot => (spot.x - mean.x) * (spot.x - mean.x))
  if spread == 0.0 { return point(x, mean.y) }

  slope = weighted_mean(nearby, spot => (spot.x - mean.x) * (spot.y - mean.y)) / spread

  // After a large jump, the line would carry on past the profiles and into empty ground.
  (lowest, highest) = sideways_range(nearby)
  point(x, (mean.y + (x - mean.x) * slope).clamp(lowest, highest))
}

fn sideways_range(profiles: [Profile]) -> (F64, F64) {
  var lowest = F64.infinity(), highest = -F64.infinity()
  for profile in profiles {
    lowest = min(lowest, min(profile.entry.y, profile.exit.y))
    highest = max(highest, max(profile.entry.y, profile.exit.y))
  }

  (lowest, highest)
}

// Averages over both ends of each profile.
fn weighted_mean(profiles: [Profile], value_of: fn(Point) -> F64) -> F64 {
  total = math.sum_of(profiles, profile => 2.0 * weight(profile))
  math.sum_of(
    profiles,
    profile => weight(profile) / total * (value_of(profile.entry) + value_of(profile.exit)),
  )
}

// How much travel there is in a profile.
fn weight(profile: Profile) -> F64 { F64(profile.path_count) * (profile.exit.x - profile.entry.x) }
