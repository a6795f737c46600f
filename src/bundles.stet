// Groups segments into dense bundles, as DBSCAN does, with two differences. Density counts
// different paths and not segments. And a bundle keeps to one general direction, or it could creep
// around a U-turn from neighbor to neighbor, and hold both directions of a road.

import ./index { Index, Pool }
import ./plane { Heading }
import ./segments { Closeness, Segment, are_labels, are_under, is_joined, next_along }

part fringe

// The cosine of 45 degrees. A bundle spreads only from segments that are this close to its axis,
// but takes in any that run along it. With one limit for both, a flow that heads right at the limit
// would be shared out at random between two bundles.
const spreading_cosine = 0.7071

// `members` are positions in the list of segments.
pub data Bundle { axis: Heading, members: List<Size> }

pub spec fn Bundle.is_of(self, count: Int) -> Bool {
  @members.size > 0 and are_under(@members, count)
}

pub data Grouping { bundles: List<Bundle>, is_busy: List<Bool> }

// The segments have to be listed path by path, and in order within each.
pub fn group(segments: [Segment], closeness: Closeness, min_paths: Int) -> Grouping {
  proved require min_paths >= 1
  claim result.is_busy.size == segments.size
  claim every bundle in result.bundles { bundle.is_of(segments.size) }

  index = Index(segments, closeness, min_paths)
  is_busy = index.find_busy()

  var pool = Pool(index), bundles = List<Bundle>()
  var has_spread = List.filled(segments.size, false)
  var fringe = Fringe {
    holders: List.filled(segments.size, none),
    is_loose: List.filled(segments.size, false),
    unseen: Pool(index),
  }

  for seed in seeds(segments, is_busy) {
    invariant fringe.is_of(index, segments.size, bundles.size)
    invariant every bundle in bundles { bundle.is_of(segments.size) }

    if not pool.has(seed) { continue }

    axis = segments[seed].heading
    var members = List<Size>(), pending: List<Size> = [seed]
    while pending.pop() is some(id) {
      invariant are_under(members, segments.size) and are_under(pending, segments.size)

      if replace(edit has_spread[id], true) { continue }
      var reached = pool.take_neighbors(index, id, axis)
      reached.append(fringe.take_holes(index, id, axis, segments, bundles, closeness))
      members.extend(reached)

      // A bundle also follows its own paths. Simplifying turns a smooth bend into corners, which
      // can be too sharp for the pieces on either side to be neighbors.
      if is_joined(segments, id) and pool.has(id - 1) { reached.push(id - 1) }
      if is_joined(segments, id + 1) and pool.has(id + 1) { reached.push(id + 1) }

      for next in reached {
        if is_busy[next] and may_spread(segments[next], axis, closeness) { pending.push(next) }
      }
    }

    if members.is_empty() { continue }
    for id in members {
      invariant fringe.is_of(index, segments.size, bundles.size + 1)

      (fringe.holders[id], fringe.is_loose[id]) = (bundles.size, not has_spread[id])
    }

    bundles.push(Bundle { axis, members })
  }

  var kept = List<Bundle>()
  for number, bundle in bundles {
    prove bundle.is_of(segments.size)
    members = bundle.members.filter(id => fringe.holders[id] == number)
    if not members.is_empty() { kept.push(Bundle { axis: bundle.axis, members }) }
  }

  Grouping { bundles: kept, is_busy }
}

fn may_spread(segment: Segment, axis: Heading, closeness: Closeness) -> Bool {
  closeness.alignment(segment.heading, axis) >= spreading_cosine
}

// Lists the busy segments, starting with those that are deepest inside a busy stretch of their
// path. A seed gives its bundle an axis, and one from the middle leaves room to bend at both ends.
fn seeds(segments: [Segment], is_busy: [Bool]) -> List<Size> {
  proved require is_busy.size == segments.size
  claim are_under(result, segments.size)

  var depths = List<(Size, Size)>(), first = 0
  while first < segments.size {
    var end = first
    while end < segments.size and is_busy[end] and segments[end].path == segments[first].path {
      end += 1
    }

    for id in first..end { depths.push((id, min(id - first, end - 1 - id))) }
    first = max(end, first + 1)
  }

  depths.sort_by_int(((_, depth)) => -depth)
  depths.map(((id, _)) => id)
}
