// Simplifies a path to the turns that are worth describing.

import ./plane { Point }

// Returns the indexes of the path's two ends, and of the turns between them that can't be left out
// without misplacing the path by more than `tolerance`.
pub fn find(path: [Point], tolerance: F64) -> List<Size> {
  require not path.is_empty()
  claim result.size >= 1 and result[0] == 0 and result[result.size - 1] == path.size - 1
  claim every i in 1..result.size { result[i - 1] < result[i] < path.size }

  var turns: List<Size> = [0], turn = 0
  while turn < path.size - 1 {
    turn = next_turn(path, turn, tolerance)

    // Noise can put a turn in the middle of a straight run, which only shows once the run has
    // ended.
    while turns.size >= 2 and worst_misfit(path, turns[turns.size - 2], turn, tolerance) is none {
      _ = turns.pop()
    }

    turns.push(turn)
  }

  turns
}

// Looks twice as far ahead each time until the path bends, and then backs up to the bend. Splitting
// the whole path instead, as Douglas-Peucker does, takes quadratic time on laps and zigzags.
fn next_turn(path: [Point], first: Size, tolerance: F64) -> Size {
  require first < path.size - 1
  claim first < result < path.size

  var last = first + 1
  while last < path.size - 1 and worst_misfit(path, first, last, tolerance) is none {
    last = min(last + (last - first), path.size - 1)
  }

  while worst_misfit(path, first, last, tolerance) is some(bend) { last = bend }
  last
}

// Returns the point to turn at, or none if a straight line from `first` to `last` describes the
// path between them well enough.
fn worst_misfit(path: [Point], first: Size, last: Size, tolerance: F64) -> Size? {
  require first < last < path.size
  claim if result is some(at) { first < at < last }

  heading = plane.heading(path[first], path[last])
  length = plane.distance(path[first], path[last])

  var worst: Size? = none, worst_distance = tolerance
  var peak: Size? = none, peak_progress = 0.0, about_face: Size? = none
  for at in first + 1..last {
    offset = path[at] - path[first]
    progress = offset.dot(heading)
    distance = plane.distance(offset, heading * progress.clamp(0.0, length))
    if distance > worst_distance { (worst, worst_distance) = (at, distance) }

    // A path can double back without ever leaving the line. Noise can move each of two points by
    // the tolerance, so a smaller retreat than twice that doesn't count.
    if progress > peak_progress { (peak, peak_progress) = (at, progress) }
    if about_face is none and peak_progress - progress > 2.0 * tolerance { about_face = peak }
  }

  worst else about_face
}
