// Cuts a path into short, straight pieces.

must only panic explicitly

import ./plane { Point }
import ./turns

part proofs/pieces

// A straight piece of a simplified path, which runs from `start` to `end`. It stands for the part
// of the original between the positions `from` and `to`, where 2.5 is halfway from point 2 to
// point 3.
pub data Piece { from: F64, to: F64, start: Point, end: Point } where from <= to

pub fn Piece.length(self) -> F64 { plane.distance(@start, @end) }

// Whether the pieces lead from the path's first point to its point `last`, in order and without
// gaps.
pub spec fn lead_to(pieces: [Piece], path: [Point], last: Int) -> Bool {
  if pieces.size == 0 { return last <= 0 }
  0 < last < path.size
    and pieces[0].from == 0.0
    and identical(pieces[0].start, path[0])
    and pieces[pieces.size - 1].to == F64(last)
    and identical(pieces[pieces.size - 1].end, path[last])
    and every i in 1..pieces.size {
      pieces[i].from == pieces[i - 1].to and identical(pieces[i].start, pieces[i - 1].end)
    }
}

// Cuts the path at its turns, and again wherever a piece would be longer than `longest`, so that a
// corridor can take in just part of a straight run. Returns none if that makes more than `room`
// pieces.
pub fn cut(path: [Point], tolerance: F64, longest: F64, room: Size) -> List<Piece>? {
  claim if result is some(pieces) { lead_to(pieces, path, path.size - 1) and pieces.size <= room }

  var pieces = List<Piece>()
  if path.is_empty() { return pieces }

  kept = turns.find(path, tolerance)
  for i in 1..kept.size {
    invariant lead_to(pieces, path, kept[i - 1]) and pieces.size <= room

    length = plane.distance(path[kept[i - 1]], path[kept[i]])
    count = max(1, try (length / longest).ceil().to_int())
    if count > room - pieces.size { return none }
    divide(path, kept[i - 1], kept[i], count, edit pieces)
  }

  pieces
}

// Adds `count` equal pieces for the straight run between the points `first` and `last`.
fn divide(path: [Point], first: Size, last: Size, count: Size, edit pieces: List<Piece>) {
  require first < last < path.size, count >= 1
  claim if lead_to(old pieces, path, first) { lead_to(pieces, path, last) }
  claim pieces.size == (old pieces).size + count

  var from = F64(first), start = path[first], step = first
  var before = 0.0, after = if count > 1 { progress(path, first, last, first + 1) } else { 1.0 }
  spec var done = 0.0
  for part in 1..count {
    invariant first <= step < last
    invariant identical(done, F64(part - 1) / F64(count)) or part == 1
    invariant before.abs() <= 1e50 and after.abs() <= 1e50 and (step + 1 < last or after == 1.0)
    invariant if part == 1 {
      before == 0.0 and from <= F64(step)
    } else {
      before < done <= after and identical(from, position(step, before, after, done))
    }

    invariant from <= F64(step + 1)

    // The cut's position is where the original path first gets this far along the run.
    share = F64(part) / F64(count)
    proof shares_grow(part, count)
    spec earlier_step = step
    while step + 1 < last and after < share {
      invariant earlier_step <= step < last and before < share
      invariant before.abs() <= 1e50 and after.abs() <= 1e50 and (step + 1 < last or after == 1.0)
      invariant from <= F64(step + 1)
      invariant from <= F64(step)
        or (before < done <= share and identical(from, position(step, before, after, done)))

      step += 1
      (before, after) = (after, progress(path, first, last, step + 1))
    }

    to = position(step, before, after, share)
    proof stays_in_its_step(step, before, after, share)
    proof positions_grow(step, before, after, done, share)
    prove from <= to
    end = path[first] + (path[last] - path[first]) * share
    pieces.push(Piece { from, to, start, end })
    (from, start) = (to, end)
    spec done = share
  }

  prove F64(step + 1) <= F64(last)
  pieces.push(Piece { from, to: F64(last), start, end: path[last] })
}

// How far the point `at` is along a run, from 0 at its first point to 1 at its last.
fn progress(path: [Point], first: Size, last: Size, at: Size) -> F64 {
  require first < at <= last < path.size
  claim result.abs() <= 1e50 and (at < last or result == 1.0)

  if at == last { return 1.0 }
  run = path[last] - path[first]
  share = (path[at] - path[first]).dot(run) / run.dot(run)
  if not (share.abs() <= 1e50) { plane.out_of_scale() }
  share
}

// The position at which the path is `share` along a run, if its point `step` is `before` along it
// and the next is `after`.
fn position(step: Size, before: F64, after: F64, share: F64) -> F64 {
  F64(step) + (share - before) / (after - before)
}
