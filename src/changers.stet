// Finds the lanes that a first sweep joined only because a few paths were changing between them.

part of sweep

// In slices, of which two make a radius. Tangled traffic is full of shorter drafts, and if they
// were lanes, every path there would be changing them.
const shortest_lane = 5

// Whether lanes come together in it, or come apart from it.
fn Draft.is_join(self) -> Bool { @start is :meeting or @end is :fork }

// Whether it may be several lanes that touch. Two of those can also lie between joins of three.
fn Draft.may_be_several(self) -> Bool { @is_join() or (@start is :fork and @end is :meeting) }

// Finds each join that, from end to end, is only held together by a few paths that change lanes.
// Returns the edges that part its lanes again.
fn false_joins(context: Context, drafts: [Draft], frame: Frame) -> Edges {
  proved require are_sound(drafts, context.size())

  var edges = Edges()
  if not drafts.any(draft => draft.is_join()) { return edges }

  changers = lane_changers(context, drafts)
  for draft in drafts {
    if not draft.may_be_several() { continue }

    var found = List<(Int, Size)>()
    for visit in draft.visits {
      ids = visit.inner_edges(context, frame, changers)
      if ids.is_empty() {
        found.clear()
        break
      }

      for id in ids { found.push((visit.slice, id)) }
    }

    edges.extend(found)
  }

  edges
}

// The draft that a path is in, and the one that it came by. That's the latest that isn't a join, or
// else its first.
data Whereabouts { draft: Size, lane: Size }

// The paths that arrive somewhere in a group of fewer than `min_paths` that came by the same lane.
// One that does is a changer all along the bundle, since with noise it can join the two lanes
// several times before it gets across.
fn lane_changers(context: Context, drafts: [Draft]) -> Set<Size> {
  proved require are_sound(drafts, context.size())

  var visits = List<(Size, Size)>()
  for number, draft in drafts {
    if draft.visits.size < shortest_lane { continue }
    for at in 0..draft.visits.size { visits.push((number, at)) }
  }

  visits.sort_by_int(((number, at)) => drafts[number].visits[at].slice)

  var known = Map<Size, Whereabouts>(), arrivals = Map<(Size, Size, Size), List<Size>>()
  for (number, at) in visits {
    for id in drafts[number].visits[at].ids {
      path = context.segments[id].path
      edit last = known.get_or_insert(path, Whereabouts { draft: number, lane: number })
      if last.draft == number { continue }

      arrivals.get_or_insert((last.lane, number, at), []).push(path)
      last.draft = number
      if not drafts[number].is_join() { last.lane = number }
    }
  }

  var changers = Set<Size>()
  for _, paths in arrivals {
    if paths.size < context.min_paths { changers.extend(paths) }
  }

  changers
}

// Finds the busy lanes that this one would fall into, if it weren't for a few `changers` between
// them. Returns the segment at the lower edge of each but the lowest. The changers go to the side
// that they're nearer.
fn Visit.inner_edges(self, context: Context, frame: Frame, changers: Set<Size>) -> List<Size> {
  proved require are_under(@ids, context.size())

  (x, tracks) = ((@from + @to) / 2.0, @tracks(context, frame))

  // The tracks between `low` and `high` are all changers'. `between` has each path's highest.
  var edges = List<Size>(), low = 0, between = Map<Size, Size>()
  for high in 1..tracks.size {
    invariant low < high and every edge in edges { edge <= low }

    while between.size >= context.min_paths and low + 1 < high {
      low += 1
      path = tracks[low].path
      if between.get(path) == low { _ = between.swap_remove(path) }
    }

    is_apart = gap(tracks[low], tracks[high], x) > context.radius()
    if is_apart {
      edge = low + widest_gap(tracks[low..=high], x)
      if context.has_enough_paths(@ids[(edges.last() else 0)..edge]) { edges.push(edge) }
    }

    if is_apart or not changers.has(tracks[high].path) {
      low = high
      between.clear()
    } else {
      between[tracks[high].path] = high
    }
  }

  if edges.last() is some(edge) and not context.has_enough_paths(@ids[edge..]) { _ = edges.pop() }
  edges.map(at => @ids[at])
}

// The position of the track that's farthest from the one before it.
fn widest_gap(tracks: [Track], x: F64) -> Size {
  proved require tracks.size >= 2
  claim 0 < result < tracks.size

  var widest = 1
  for at in 2..tracks.size {
    if gap(tracks[at - 1], tracks[at], x) > gap(tracks[widest - 1], tracks[widest], x) {
      widest = at
    }
  }

  widest
}
