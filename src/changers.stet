// Finds the lanes that a first sweep joined only because a few paths were changing between them.

part of sweep

// In slices, of which two make a radius. Tangled traffic is full of shorter drafts, and if they
// were lanes, every path there would be changing them.
const shortest_lane = 5

// Whether lanes come together in it, or come apart from it.
fn Draft.is_join(self) -> Bool { @start is :meeting or @end is :fork }

// Whether it may be several lanes that touch. Two of those can also lie between joins of three.
fn Draft.may_be_several(self) -> Bool { @is_join() or (@start is :fork and @end is :meeting) }

// Finds each join that, from end to end, is only held together by a few paths that change lanes.
// Returns the edges that part its lanes again.
fn false_joins(context: Context, drafts: [Draft], frame: Frame) -> Edges {
  proved require are_sound(drafts, context.size())

  var edges = Edges()
  if not drafts.any(draft => draft.is_join()) { return edges }

  changers = lane_changers(context, drafts)
  for draft in drafts {
    if not draft.may_be_several() { continue }

    var found = List<(Int, Size)>()
    for visit in draft.visits {
      ids = visit.lane(context, frame).inner_edges(context, changers)
      if ids.is_empty() {
        found.clear()
        break
      }

      for id in ids { found.push((visit.slice, id)) }
    }

    edges.extend(found)
  }

  edges
}

// The draft that a path is in, and the one that it came by. That's the latest that isn't a join, or
// else its first.
data Whereabouts { draft: Size, lane: Size }

// The paths that arrive somewhere in a group of fewer than `min_paths` that came by the same lane.
// One that does is a changer all along the bundle, since with noise it can join the two lanes
// several times before it gets across.
fn lane_changers(context: Context, drafts: [Draft]) -> Set<Size> {
  proved require are_sound(drafts, context.size())

  var visits = List<(Size, Size)>()
  for number, draft in drafts {
    if draft.visits.size < shortest_lane { continue }
    for at in 0..draft.visits.size { visits.push((number, at)) }
  }

  visits.sort_by_int(((number, at)) => drafts[number].visits[at].slice)

  var known = Map<Size, Whereabouts>(), arrivals = Map<(Size, Size, Size), List<Size>>()
  for (number, at) in visits {
    for id in drafts[number].visits[at].ids {
      path = context.segments[id].path
      edit last = known.get_or_insert(path, Whereabouts { draft: number, lane: number })
      if last.draft == number { continue }

      arrivals.get_or_insert((last.lane, number, at), []).push(path)
      last.draft = number
      if not drafts[number].is_join() { last.lane = number }
    }
  }

  var changers = Set<Size>()
  for _, paths in arrivals {
    if paths.size < context.min_paths { changers.extend(paths) }
  }

  changers
}
