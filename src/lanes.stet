// Divides one slice of a bundle into lanes. Here x runs along the bundle's axis.

import ./context { Context }
import ./crossings { Mark }
import ./tracks { Frame, Track, gap }

// A track that a sweep is passing over, and what the sweep knows of it. `draft` is the unfinished
// strand that it was last in.
pub data Runner { track: Track, draft: Size? = none, mark: Mark }

// Runners that are side by side in one slice.
pub type Lane = List<Runner>

// Whether the runners name only the first `count` segments, and the first `drafts` drafts.
pub spec fn are_within(runners: [Runner], count: Int, drafts: Int) -> Bool {
  every runner in runners {
    runner.track.id < count and (if runner.draft is some(draft) { draft < drafts })
  }
}

// The lanes of the slice whose middle is at `x`. They're parted by gaps, and at each segment that
// `is_edge`. Roads that cross have no gap between them, so they're told apart by their headings,
// and each then gets its own lanes. `drafts` is how many there are so far.
pub fn in_slice(
  context: Context,
  frame: Frame,
  runners: [Runner],
  x: F64,
  drafts: ProofOnly<Int>,
  is_edge: fn(Size) -> Bool,
) -> List<Lane> {
  proved require are_within(runners, context.size(), drafts)
  claim every lane in result { are_within(lane, context.size(), drafts) }

  var found = List<Lane>()
  for lane in take divide(context, runners, x, id => is_edge(id)) {
    invariant every done in found { are_within(done, context.size(), drafts) }

    if crossings.is_one_road(context, frame, lane) {
      found.push(lane)
      continue
    }

    for road in crossings.roads_in(context, frame, lane, drafts) {
      found.append(crossings.with_turners_attached(divide(context, road, x, id => is_edge(id))))
    }
  }

  found
}

// Starts a new lane wherever two runners are more than a radius apart sideways, and at each segment
// that `is_edge`.
fn divide(context: Context, runners: [Runner], x: F64, is_edge: fn(Size) -> Bool) -> List<Lane> {
  claim every count: Int, drafts: Int {
    if are_within(runners, count, drafts) {
      every lane in result { are_within(lane, count, drafts) }
    }
  }

  sorted = runners.sorted_by(runner => runner.track.offset_at(x))

  var lanes = List<Lane>()
  for i, runner in sorted {
    track = runner.track
    if i == 0 or gap(sorted[i - 1].track, track, x) > context.radius() or is_edge(track.id) {
      lanes.push([])
    }

    lanes[lanes.size - 1].push(runner)
  }

  lanes
}
