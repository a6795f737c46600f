// Sweeps along a bundle, one thin slice at a time, to find where its paths really run together.
//
// In each slice, the segments fall into lanes, which gaps or crossing roads keep apart. A lane that
// has enough different paths continues a strand from the slice before. A strand ends where it thins
// out, forks or meets another, so that no center line averages two branches. But a few paths that
// change lanes make no meeting or fork. That only shows once they've got across, so it takes a
// second sweep.

import ./bundles { Bundle }
import ./center
import ./context { Context }
import ./crossings
import ./lanes { Lane, Runner, are_within }
import ./plane { Heading, Point }
import ./profiles { Profile }
import ./segments { are_labels, are_under }
import ./tracks { Frame, Track, gap }
import ./turns

part changers

// No bundle is anywhere near this many slices long.
const farthest_slice = 1 << 62

// A candidate for a corridor. `members` are the segments whose middles are in it, and it's measured
// on their paths alone.
pub data Strand {
  axis: Heading,
  members: List<Size>,
  center_line: List<Point>,
  width: F64,
  max_width: F64,
  // The ground that it covers, in order along `axis`, and measured from `origin`.
  profiles: List<Profile> = [],
  origin: Point = Point.zero(),
}

pub fn Strand.length(self) -> F64 { plane.line_length(@center_line) }

// Whether it's shorter than a full piece.
pub fn Strand.is_short(self, context: Context) -> Bool { @length() < 2.0 * context.radius() }

pub fn Strand.frame(self) -> Frame { Frame { origin: @origin, axis: @axis } }

// Whether the strands name only the first `count` segments.
pub spec fn are_of(strands: [Strand], count: Int) -> Bool {
  every strand in strands { are_under(strand.members, count) }
}

// The number of the strand that each segment is a member of, if any.
pub fn labels_of(context: Context, strands: [Strand]) -> List<Size?> {
  proved require are_of(strands, context.size())
  claim are_labels(result, context.size(), strands.size)

  var labels = List<Size?>.filled(context.size(), none)
  for number, strand in strands {
    for id in strand.members { labels[id] = number }
  }

  labels
}

// A strand that the sweep is still adding to, with a visit for each slice.
data Draft {
  members: List<Size> = [],
  visits: List<Visit> = [],
  start: Junction,
  end: Junction = :open,
}

// What a draft meets at one of its ends. If that's open, no other draft leads into it or out of it.
type Junction = open | fork | meeting

// A lane, kept as just the numbers of its segments until it's known which paths to measure.
data Visit { slice: Int, from: F64, to: F64, ids: List<Size> }

// Pairs of a slice and a segment that starts a new lane in it, though there's no gap below.
type Edges = Set<(Int, Size)>

// Whether the drafts name only the first `count` segments.
spec fn are_sound(drafts: [Draft], count: Int) -> Bool {
  every draft in drafts { draft.is_of(count) }
}

spec fn Draft.is_of(self, count: Int) -> Bool {
  are_under(@members, count) and every visit in @visits { are_under(visit.ids, count) }
}

// The strands of all the bundles, in their order.
pub fn strands_of_all(context: Context, bundles: [Bundle]) -> List<Strand> {
  proved require every bundle in bundles { bundle.is_of(context.size()) }
  claim are_of(result, context.size())

  var found = List<Strand>()
  for bundle in bundles { found.append(strands(context, bundle)) }
  found
}

pub fn strands(context: Context, bundle: Bundle) -> List<Strand> {
  proved require bundle.is_of(context.size())
  claim are_of(result, context.size())

  frame = Frame { origin: context.segments[bundle.members[0]].start, axis: bundle.axis }
  var drafts = sweep(context, bundle, frame, Edges())
  edges = false_joins(context, drafts, frame)
  if not edges.is_empty() { drafts = sweep(context, bundle, frame, edges) }

  for edit draft in drafts { draft.trim(context) }
  drafts.filter_map(draft => draft.finish(context, frame))
}

fn sweep(context: Context, bundle: Bundle, frame: Frame, edges: Edges) -> List<Draft> {
  proved require bundle.is_of(context.size())
  claim are_sound(result, context.size())

  thickness = context.radius() / 2.0
  var waiting = crossings.runners_of(context, frame, bundle)
  waiting.sort_by(runner => -runner.track.start.x)

  var drafts = List<Draft>(), active = List<Runner>(), slice = 0
  while not (waiting.is_empty() and active.is_empty()) {
    invariant are_within(waiting, context.size(), 0)
      and are_within(active, context.size(), drafts.size)

    if active.is_empty() {
      slice = slice_at(waiting[waiting.size - 1].track.start.x, thickness)
    }

    while waiting.last() is some(next) and slice_at(next.track.start.x, thickness) <= slice {
      active.push(waiting.remove(waiting.size - 1))
    }

    (from, to) = (F64(slice) * thickness, F64(slice + 1) * thickness)
    var found = lanes.in_slice(
      context,
      frame,
      active,
      (from + to) / 2.0,
      proof_only(drafts.size),
      id => edges.has((slice, id)),
    )
    follow(context, edit found, edit drafts, slice, from, to)

    // The outsiders are in no lane, so they're kept here. A track that ends where the next one
    // starts shares a slice with it, so a path is never dropped from one slice to the next.
    active.retain(
      runner => runner.mark.is_outside and slice_at(runner.track.end.x, thickness) > slice
    )
    for lane in found {
      for runner in lane {
        track = runner.track
        if runner.draft is some(at) and slice_at(track.middle_x(), thickness) == slice {
          drafts[at].members.push(track.id)
        }

        if slice_at(track.end.x, thickness) > slice { active.push(runner) }
      }
    }

    slice += 1
  }

  drafts
}

fn slice_at(x: F64, thickness: F64) -> Int {
  claim result <= farthest_slice

  (x / thickness).floor().to_int(-farthest_slice, farthest_slice) else plane.out_of_scale()
}

// Adds each busy lane of a slice to a draft, and tells every runner which it's now in, if any.
fn follow(
  context: Context,
  edit found: [Lane],
  edit drafts: List<Draft>,
  slice: Int,
  from: F64,
  to: F64,
) {
  proved require are_sound(drafts, context.size())
  proved require every lane in found { are_within(lane, context.size(), drafts.size) }
  claim are_sound(drafts, context.size())
  claim every lane in found { are_within(lane, context.size(), drafts.size) }

  var ids = found.map(lane => lane.map(runner => runner.track.id))
  is_busy = ids.map(own => context.has_enough_paths(own))
  sources =
    List.filled_by(found.size, i => if is_busy[i] { sources_of(context, found[i]) } else { [] })
  prove every own in sources { are_under(own, drafts.size) }

  var branch_counts = Map<Size, Int>()
  for own in sources {
    for source in own { branch_counts.increment(source) }
  }

  for i, edit lane in found {
    invariant every other in found { are_within(other, context.size(), drafts.size) }
    invariant every own in sources { are_under(own, drafts.size) }

    var draft: Size? = none
    if is_busy[i] {
      at = if sources[i] is [only] and branch_counts.get(only) == 1 { only } else { drafts.size }
      if at == drafts.size {
        for source in sources[i] {
          drafts[source].end = if branch_counts.get(source) == 1 { :meeting } else { :fork }
        }

        start: Junction = if sources[i].size > 1 {
          :meeting
        } else if sources[i].size == 1 {
          :fork
        } else {
          :open
        }

        drafts.push(Draft { start })
      }

      drafts[at].visits.push(Visit { slice, from, to, ids: replace(edit ids[i], []) })
      draft = at
    }

    for edit runner in lane { runner.draft = draft }
  }
}

// The drafts that lead into a lane. A path can get from one lane to the next between two slices, so
// one that sends too few paths doesn't count, if another sends enough. Nor do the paths that are
// turning at a crossroads.
fn sources_of(context: Context, lane: Lane) -> List<Size> {
  proved require every runner in lane { runner.track.id < context.size() }
  claim every source in result {
    any runner in lane { runner.draft == source }
  }

  // Most lanes have just one, and then there's no need for a Set.
  drafts = lane.filter_map(runner => runner.draft)
  first = drafts.first() else return []
  if drafts.all(draft => draft == first) { return [first] }

  sources = Set.of(drafts).keys()
  busy = sources.filter(source => {
    own = lane.filter(runner => runner.draft == source and not runner.mark.is_turning)
    context.has_enough_paths(own.map(runner => runner.track.id))
  })

  if busy.is_empty() { sources } else { busy }
}

fn Visit.tracks(self, context: Context, frame: Frame) -> List<Track> {
  proved require are_under(@ids, context.size())
  claim result.size == @ids.size

  @ids.map(id => frame.track(id, context.segments[id]))
}

// Leaves out the paths that only brush the strand, and have no member in it. A slice that needed
// them to make up its numbers goes too, and so does a member that's then in no slice.
fn Draft.trim(edit self, context: Context) {
  proved require @is_of(context.size())
  claim @is_of(context.size())

  // This puts each path's segments together, as the steps from here on need.
  for edit visit in @visits { visit.ids.sort_by_int(id => id) }

  loop {
    invariant @is_of(context.size())

    paths = Set.of(@members.map(id => context.segments[id].path))
    for edit visit in @visits { visit.keep_only(context, paths) }

    count = @visits.size
    @visits.retain(visit => not visit.ids.is_empty())
    if @visits.size == count { return }

    left = Set.of(@visits.flat_map(visit => copy visit.ids))
    @members.retain(id => left.has(id))
  }
}

// Keeps just the segments that are on `paths`, or none if that leaves too few paths.
fn Visit.keep_only(edit self, context: Context, paths: Set<Size>) {
  proved require are_under(@ids, context.size())
  claim are_under(@ids, context.size())

  // Looking up each of a path's many laps would be slow.
  var known: Size? = none
  count = @ids.size
  @ids.retain(id => {
    path = context.segments[id].path
    if known != path and paths.has(path) { known = path }
    known == path
  })

  // It had enough before, so there's only a need to count if it has lost some.
  if @ids.size < count and not context.has_enough_paths(@ids) { @ids.clear() }
}

// Returns none if trimming left nothing, or if the paths only follow or touch each other, so that
// the strand has no length.
fn Draft.finish(self, context: Context, frame: Frame) -> Strand? {
  proved require @is_of(context.size())
  claim if result is some(strand) { are_under(strand.members, context.size()) }

  profiles = @visits.filter_map(visit => {
    Profile.of(context, visit.tracks(context, frame), visit.from, visit.to)
  })

  if profiles.is_empty() { return none }

  line = center.line_through(profiles)
  center_line = turns.find(line, context.radius() / 20.0).map(at => frame.to_plane(line[at]))
  if (center_line[center_line.size - 1] - center_line[0]).dot(frame.axis) <= 0.0 { return none }

  widths = profiles.map(profile => profile.width).sorted_by(width => width)
  Strand {
    axis: frame.axis,
    members: @members,
    center_line,
    width: widths[widths.size / 2],
    max_width: widths[widths.size - 1],
    profiles,
    origin: frame.origin,
  }
}
