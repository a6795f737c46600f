// Cuts a path into short, straight pieces.

import ./plane { Point }
import ./ruler
import ./turns

part proofs/pieces

// A straight piece of a simplified path, which runs from `start` to `end`. It stands for the part
// of the original between the positions `from` and `to`, where 2.5 is halfway from point 2 to
// point 3.
pub data Piece { from: F64, to: F64, start: Point, end: Point } where from <= to

pub fn Piece.length(self) -> F64 { plane.distance(@start, @end) }

// Whether the pieces lead from the path's first point to its point `last`, in order and without
// gaps.
pub spec fn lead_to(pieces: [Piece], path: [Point], last: Int) -> Bool {
  if pieces.size == 0 { return last <= 0 }
  0 < last < path.size
    and pieces[0].from == 0.0
    and identical(pieces[0].start, path[0])
    and pieces[pieces.size - 1].to == F64(last)
    and identical(pieces[pieces.size - 1].end, path[last])
    and every i in 1..pieces.size {
      pieces[i].from == pieces[i - 1].to and identical(pieces[i].start, pieces[i - 1].end)
    }
}

// Whether the piece is part of a run between two of the path's points, and the path stays within
// `tolerance` of that run.
pub spec fn stands_for(piece: Piece, path: [Point], tolerance: F64) -> Bool {
  opaque
  any first in 0..path.size {
    any last in first + 1..path.size {
      turns.is_straight(path, first, last, tolerance) and is_part_of(piece, path, first, last)
    }
  }
}

spec fn is_part_of(piece: Piece, path: [Point], first: Int, last: Int) -> Bool {
  names(piece.from, piece.start, path, first, last)
    and names(piece.to, piece.end, path, first, last)
}

// Whether `spot` is on the run from `first` to `last`, and the path is abreast of it at `position`.
spec fn names(position: F64, spot: Point, path: [Point], first: Int, last: Int) -> Bool {
  opaque
  if not (0 <= first < last < path.size and F64(first) <= position <= F64(last)) { return false }
  (position == F64(first) and identical(spot, path[first]))
    or (position == F64(last) and identical(spot, path[last]))
    or any step in first..last {
      any share: F64 { crosses(position, spot, path, first, last, step, share) }
    }
}

// Whether `spot` is `share` of the way along the run, and the path gets that far at `position`, on
// its way from point `step` to the next.
spec fn crosses(
  position: F64,
  spot: Point,
  path: [Point],
  first: Int,
  last: Int,
  step: Int,
  share: F64,
) -> Bool {
  if not (0 <= first <= step < last < path.size) { return false }
  (before, after) = (share_at(path, first, last, step), share_at(path, first, last, step + 1))
  0.0 < share <= 1.0
    and identical(spot, path[first] + (path[last] - path[first]) * share)
    and before < share <= after
    and position == F64(step) + (share - before) / (after - before)
}

// How far along the run the path's point `at` is.
spec fn share_at(path: [Point], first: Int, last: Int, at: Int) -> F64 {
  if not (0 <= first < at < last < path.size) {
    return if at <= first { 0.0 } else { 1.0 }
  }

  run = path[last] - path[first]
  ruler.dot(path[at] - path[first], run) / ruler.dot(run, run)
}

// Cuts the path at its turns, and again wherever a piece would be longer than `longest`, so that a
// corridor can take in just part of a straight run. Returns none if that makes more than `room`
// pieces.
pub fn cut(path: [Point], tolerance: F64, longest: F64, room: Size) -> List<Piece>? {
  claim if result is some(pieces) { lead_to(pieces, path, path.size - 1) and pieces.size <= room }
  claim if result is some(pieces) {
    every piece in pieces { stands_for(piece, path, tolerance) }
  }

  var pieces = List<Piece>()
  if path.is_empty() { return pieces }

  kept = turns.find(path, tolerance)
  for i in 1..kept.size {
    invariant lead_to(pieces, path, kept[i - 1]) and pieces.size <= room

    length = plane.distance(path[kept[i - 1]], path[kept[i]])
    count = max(1, try (length / longest).ceil().to_int())
    if count > room - pieces.size { return none }
    divide(path, kept[i - 1], kept[i], count, edit pieces)
  }

  pieces
}

// Adds `count` equal pieces for the straight run between the points `first` and `last`.
fn divide(path: [Point], first: Size, last: Size, count: Size, edit pieces: List<Piece>) {
  require first < last < path.size, count >= 1
  claim if lead_to(old pieces, path, first) { lead_to(pieces, path, last) }
  claim pieces.size == (old pieces).size + count
  claim every i, piece in pieces {
    if i < (old pieces).size {
      identical(piece, (old pieces)[i])
    } else {
      is_part_of(piece, path, first, last)
    }
  }

  var from = F64(first), start = path[first], step = first
  var before = 0.0, after = if count > 1 { progress(path, first, last, first + 1) } else { 1.0 }
  spec var done = 0.0  // The share of the run that has been cut off.
  for part in 1..count {
    invariant first <= step < last and names(from, start, path, first, last)

    // `from` is the last cut's position, and a greater share never gives an earlier one.
    invariant identical(done, F64(part - 1) / F64(count)) or part == 1
    invariant if part == 1 {
      before == 0.0 and from <= F64(step)
    } else {
      before < done <= after and identical(from, position_at(step, before, after, done))
    }

    invariant from <= F64(step + 1)

    // The cut's position is where the original path first gets this far along the run.
    share = F64(part) / F64(count)
    proof shares_grow(part, count)
    spec earlier_step = step
    while step + 1 < last and after < share {
      invariant earlier_step <= step < last and before < share
      invariant count == 1 or spans(path, first, last, step, before, after)
      invariant from <= F64(step)
        or (before < done <= share and identical(from, position_at(step, before, after, done)))

      step += 1
      (before, after) = (after, progress(path, first, last, step + 1))
    }

    to = position_at(step, before, after, share)
    proof stays_in_its_step(step, before, after, share)
    proof positions_grow(step, before, after, done, share)
    prove from <= to
    end = path[first] + (path[last] - path[first]) * share
    prove crosses(to, end, path, first, last, step, share)
    prove F64(first) <= F64(step) and F64(step + 1) <= F64(last)
    prove names(to, end, path, first, last)
    pieces.push(Piece { from, to, start, end })
    (from, start) = (to, end)
    spec done = share
  }

  pieces.push(Piece { from, to: F64(last), start, end: path[last] })
}

// How far the point `at` is along a run, from 0 at its first point to 1 at its last.
fn progress(path: [Point], first: Size, last: Size, at: Size) -> F64 {
  require first < at <= last < path.size
  claim result.abs() <= 1e50 and (at < last or result == 1.0)

  if at == last { return 1.0 }
  run = path[last] - path[first]
  share = (path[at] - path[first]).dot(run) / run.dot(run)
  if not (share.abs() <= 1e50) { plane.out_of_scale() }
  share
}

// The position at which the path is `share` along a run, if its point `step` is `before` along it
// and the next is `after`.
fn position_at(step: Size, before: F64, after: F64, share: F64) -> F64 {
  F64(step) + (share - before) / (after - before)
}
