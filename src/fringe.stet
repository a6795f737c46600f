// Gets back the stretch that an earlier bundle has taken out of a road, where it crosses another.
// A path that cuts the corner there is a neighbor of both roads, so the first bundle to arrive
// takes in a little of the second, though it can't spread along it.

part of bundles

// Knows which finished bundle has each segment, and which of those it took but didn't spread from.
// `unseen` has the segments that haven't been near a hole yet.
type Fringe { holders: List<Size?>, is_loose: List<Bool>, unseen: Pool }

spec fn Fringe.is_of(self, index: Index, count: Int, bundles: Int) -> Bool {
  index.is_of(count)
    and are_labels(@holders, count, bundles)
    and @is_loose.size == count
    and @unseen.is_of(index)
}

// The loose segments between segment `id` and where its path carries straight on, one way. Their
// bundle has to have left that next segment because it never got there, and not for its heading, or
// this would fray a bend at each wobble.
fn Fringe.hole_beside(
  self,
  context: Context,
  id: Size,
  is_forward: Bool,
  axis: Heading,
  bundles: [Bundle],
) -> List<Size> {
  proved require id < context.size(), @is_loose.size == context.size()
  proved require are_labels(@holders, context.size(), bundles.size)
  claim are_under(result, context.size())

  var hole = List<Size>(), last = id
  while context.next_along(last, is_forward) is some(next) {
    if @is_loose[next] and may_spread(context, next, axis) {
      hole.push(next)
      last = next
      continue
    }

    if @holders[last] is some(taker)
        and @holders[next] is none
        and context.cosine_between(next, id) >= context.closeness.cosine
        and context.may_join(next, bundles[taker].axis) {
      return hole
    }

    break
  }

  []
}

// Takes the holes on either side of segment `id` for a bundle along `axis`, with the loose segments
// beside them. Those are on the paths that turn there.
fn Fringe.take_holes(
  edit self,
  context: Context,
  index: Index,
  id: Size,
  axis: Heading,
  bundles: [Bundle],
) -> List<Size> {
  proved require id < context.size(), @is_of(index, context.size(), bundles.size)
  claim are_under(result, context.size()) and @is_of(index, context.size(), bundles.size)

  var taken = List<Size>()
  for is_forward in [false, true] {
    for inside in @hole_beside(context, id, is_forward, axis, bundles) {
      for other in @unseen.take_neighbors(index, inside, axis) + [inside] {
        if @is_loose[other] and may_spread(context, other, axis) {
          (@holders[other], @is_loose[other]) = (none, false)
          taken.push(other)
        }
      }
    }
  }

  taken
}
