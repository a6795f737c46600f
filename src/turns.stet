// Simplifies a path to the turns that are worth describing.

import cost
import ./plane { Point }
import ./ruler

// How many times, on average, a point may be read again in looking for needless turns. Only a path
// that's made to be slow uses this up, and then it keeps a few turns more than it needs.
const most_rereads = 32

// How many times a search for one turn may back up.
const most_retreats = 8

// Whether each point between `first` and `last` is within `tolerance` of the run that joins them.
pub spec fn is_straight(path: [Point], first: Int, last: Int, tolerance: F64) -> Bool {
  opaque
  0 <= first < last < path.size and every at in first + 1..last {
    ruler.is_near_run(path[at], path[first], path[last], tolerance)
  }
}

// Returns the indexes of the path's two ends, and of the turns between them that can't be left out
// without misplacing the path by more than `tolerance`.
pub fn find(path: [Point], tolerance: F64) -> List<Size> {
  require not path.is_empty()
  claim result.size >= 1 and result[0] == 0 and result[result.size - 1] == path.size - 1
  claim every i in 1..result.size { result[i - 1] < result[i] < path.size }
  claim every i in 1..result.size { is_straight(path, result[i - 1], result[i], tolerance) }

  // However the path winds, the work only grows in step with it.
  claim cost.steps() <= 1000 * path.size

  var turns: List<Size> = [0], turn = 0, reread = 0
  while turn < path.size - 1 {
    invariant turns.size >= 1 and turns[turns.size - 1] == turn
    invariant 0 <= reread <= most_rereads * turn and cost.steps() <= 900 * turn + 3 * reread + 10

    turn = next_turn(path, turn, tolerance)

    // Noise can put a turn in the middle of a straight run, which only shows once the run has
    // ended.
    while turns.size >= 2 and reread + (turn - turns[turns.size - 2]) <= most_rereads * turn {
      invariant turns.size >= 1 and is_straight(path, turns[turns.size - 1], turn, tolerance)
      invariant every i in 1..turns.size { is_straight(path, turns[i - 1], turns[i], tolerance) }

      reread += turn - turns[turns.size - 2]
      if worst_misfit(path, turns[turns.size - 2], turn, tolerance) is not none { break }
      _ = turns.pop()
    }

    turns.push(turn)
  }

  turns
}

// Looks twice as far ahead each time until the path bends, and then backs up to the bend. Splitting
// the whole path instead, as Douglas-Peucker does, takes quadratic time on laps and zigzags.
fn next_turn(path: [Point], first: Size, tolerance: F64) -> Size {
  require first < path.size - 1
  claim first < result < path.size and is_straight(path, first, result, tolerance)
  claim cost.steps() <= 400 * (result - first)

  var straight = first + 1, last = first + 1
  while last < path.size - 1 and worst_misfit(path, first, last, tolerance) is none {
    // The path is known to be straight as far as `straight`, and the work so far is in step with
    // that.
    invariant first < straight <= last < path.size and is_straight(path, first, straight, tolerance)
    invariant last - first <= 2 * (straight - first) and cost.steps() <= 4 * (straight - first)
    invariant last == path.size - 1
      or last - first == 2 * (straight - first)
      or (last == first + 1 and cost.steps() == 0)

    (straight, last) = (last, min(last + (last - first), path.size - 1))
  }

  // Each retreat reads the run again. So after many of them, or one that gives up nearly all of the
  // run, this settles for the part that's known to be straight.
  for retreat in 0..most_retreats {
    invariant first < last < path.size
      and straight - first <= 8 * (last - first) <= 16 * (straight - first)
    invariant cost.steps() <= (8 + 4 * retreat) * (straight - first)

    last = worst_misfit(path, first, last, tolerance) else return last
    if 8 * (last - first) < straight - first { break }
  }

  straight
}

// Returns the point to turn at, or none if a straight line from `first` to `last` describes the
// path between them well enough.
fn worst_misfit(path: [Point], first: Size, last: Size, tolerance: F64) -> Size? {
  require first < last < path.size
  claim if result is some(at) { first < at < last }
  claim if result is none { is_straight(path, first, last, tolerance) }
  claim cost.steps() < last - first

  heading = plane.heading(path[first], path[last])
  length = plane.distance(path[first], path[last])

  var worst: Size? = none, worst_distance = tolerance
  var peak: Size? = none, peak_progress = 0.0, about_face: Size? = none
  for at in first + 1..last {
    invariant worst is not none
      or (identical(worst_distance, tolerance) and every k in first + 1..at {
        ruler.is_near_run(path[k], path[first], path[last], tolerance)
      })

    offset = path[at] - path[first]
    progress = offset.dot(heading)
    along = min(max(progress, 0.0), length)
    distance = plane.distance(offset, heading * along)
    prove if distance <= tolerance {
      ruler.is_near_place(path[at], path[first], path[last], along, tolerance)
    }

    if not (distance <= worst_distance) { (worst, worst_distance) = (at, distance) }

    // A path can double back without ever leaving the line. Noise can move each of two points by
    // the tolerance, so a smaller retreat than twice that doesn't count.
    if progress > peak_progress { (peak, peak_progress) = (at, progress) }
    if about_face is none and peak_progress - progress > 2.0 * tolerance { about_face = peak }
  }

  worst else about_face
}
