// Gets back the stretch that an earlier bundle has taken out of a road, where it crosses another.
// A path that cuts the corner there is a neighbor of both roads, so the first bundle to arrive
// takes in a little of the second, though it can't spread along it.

part of bundles

type Fringe {
  // The bundles that have stopped growing, with all that they took.
  bundles: List<Bundle>,
  // For each segment, which of those has it now, and whether that took it but didn't spread from
  // it.
  holders: List<Size?>,
  is_loose: List<Bool>,
  // The segments that haven't been near a hole yet.
  unseen: Pool,
}

spec fn Fringe.is_of(self, index: Index, count: Int) -> Bool {
  index.is_of(count) and @knows(count) and @unseen.is_of(index)
}

// Whether it has an entry for each of `count` segments, and names no others.
spec fn Fringe.knows(self, count: Int) -> Bool {
  (every bundle in @bundles { bundle.is_of(count) })
    and are_labels(@holders, count, @bundles.size)
    and @is_loose.size == count
}

fn Fringe.new(context: Context, index: Index) -> Fringe {
  Fringe {
    bundles: [],
    holders: List.filled(context.size(), none),
    is_loose: List.filled(context.size(), false),
    unseen: Pool(index),
  }
}

// Records a bundle that has stopped growing.
fn Fringe.add(edit self, take bundle: Bundle, has_spread: [Bool]) {
  proved require @knows(has_spread.size), bundle.is_of(has_spread.size)
  claim @knows(has_spread.size)

  for id in bundle.members {
    (@holders[id], @is_loose[id]) = (@bundles.size, not has_spread[id])
  }

  @bundles.push(bundle)
}

// The bundles, without the segments that later ones took back.
fn Fringe.final_bundles(self) -> List<Bundle> {
  proved require @knows(@holders.size)
  claim every bundle in result { bundle.is_of(@holders.size) }

  var kept = List<Bundle>()
  for number, bundle in @bundles {
    members = bundle.members.filter(id => @holders[id] == number)
    if not members.is_empty() { kept.push(Bundle { axis: bundle.axis, members }) }
  }

  kept
}

// The loose segments between segment `id` and where its path carries straight on, one way. Their
// bundle has to have left that next segment because it never got there, and not for its heading, or
// this would fray a bend at each wobble.
fn Fringe.hole_beside(
  self,
  context: Context,
  id: Size,
  is_forward: Bool,
  axis: Heading,
) -> List<Size> {
  proved require id < context.size(), @knows(context.size())
  claim are_under(result, context.size())

  var hole = List<Size>(), last = id
  while context.next_along(last, is_forward) is some(next) {
    if @is_loose[next] and may_spread(context, next, axis) {
      hole.push(next)
      last = next
      continue
    }

    if @holders[last] is some(taker)
        and @holders[next] is none
        and context.cosine_between(next, id) >= context.closeness.cosine
        and context.may_join(next, @bundles[taker].axis) {
      return hole
    }

    break
  }

  []
}

// Takes the holes on either side of segment `id` for a bundle along `axis`, with the loose segments
// beside them. Those are on the paths that turn there.
fn Fringe.take_holes(
  edit self,
  context: Context,
  index: Index,
  id: Size,
  axis: Heading,
) -> List<Size> {
  proved require id < context.size(), @is_of(index, context.size())
  claim are_under(result, context.size()) and @is_of(index, context.size())

  var taken = List<Size>()
  for is_forward in [false, true] {
    for inside in @hole_beside(context, id, is_forward, axis) {
      for other in @unseen.take_neighbors(index, inside, axis) + [inside] {
        if @is_loose[other] and may_spread(context, other, axis) {
          (@holders[other], @is_loose[other]) = (none, false)
          taken.push(other)
        }
      }
    }
  }

  taken
}
