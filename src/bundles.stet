// Groups segments into dense bundles, as DBSCAN does, with two differences. Density counts
// different paths and not segments. And a bundle keeps to one general direction, or it could creep
// around a U-turn from neighbor to neighbor, and hold both directions of a road.

import ./context { Context }
import ./index { Index, Pool }
import ./plane { Heading }
import ./segments { are_labels, are_under }

part fringe

// The cosine of 45 degrees. A bundle spreads only from segments that are this close to its axis,
// but takes in any that run along it. With one limit for both, a flow that heads right at the limit
// would be shared out at random between two bundles.
const spreading_cosine = 0.7071

// `members` are positions in the list of segments.
pub data Bundle { axis: Heading, members: List<Size> }

pub spec fn Bundle.is_of(self, count: Int) -> Bool {
  @members.size > 0 and are_under(@members, count)
}

pub data Grouping { bundles: List<Bundle>, is_busy: List<Bool> }

pub fn group(context: Context) -> Grouping {
  claim result.is_busy.size == context.size()
  claim every bundle in result.bundles { bundle.is_of(context.size()) }

  index = Index(context)
  is_busy = index.find_busy()

  var pool = Pool(index), fringe = Fringe(context, index)
  var has_spread = List.filled(context.size(), false)
  for seed in seeds(context, is_busy) {
    if not pool.has(seed) { continue }

    axis = context.segments[seed].heading
    var members = List<Size>(), pending: List<Size> = [seed]
    while pending.pop() is some(id) {
      if replace(edit has_spread[id], true) { continue }
      var reached = pool.take_neighbors(index, id, axis)
      reached.append(fringe.take_holes(context, index, id, axis))
      members.extend(reached)

      // A bundle also follows its own paths. Simplifying turns a smooth bend into corners, which
      // can be too sharp for the pieces on either side to be neighbors.
      if context.is_joined(id) and pool.has(id - 1) { reached.push(id - 1) }
      if context.is_joined(id + 1) and pool.has(id + 1) { reached.push(id + 1) }

      for next in reached {
        if is_busy[next] and may_spread(context, next, axis) { pending.push(next) }
      }
    }

    if not members.is_empty() { fringe.add(Bundle { axis, members }, has_spread) }
  }

  Grouping { bundles: fringe.final_bundles(), is_busy }
}

fn may_spread(context: Context, id: Size, axis: Heading) -> Bool {
  proved require id < context.size()

  context.closeness.alignment(context.segments[id].heading, axis) >= spreading_cosine
}

// Lists the busy segments, starting with those that are deepest inside a busy stretch of their
// path. A seed gives its bundle an axis, and one from the middle leaves room to bend at both ends.
fn seeds(context: Context, is_busy: [Bool]) -> List<Size> {
  proved require is_busy.size == context.size()
  claim are_under(result, context.size())

  var depths = List<(Size, Size)>(), first = 0
  while first < context.size() {
    var end = first
    while end < context.size() and is_busy[end] and context.share_a_path(end, first) { end += 1 }

    for id in first..end { depths.push((id, min(id - first, end - 1 - id))) }
    first = max(end, first + 1)
  }

  depths.sort_by_int(((_, depth)) => -depth)
  depths.map(((id, _)) => id)
}
