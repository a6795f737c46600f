// Divides one slice of a bundle into lanes, and measures them. Here x runs along the bundle's axis.

import math
import ./plane { Heading, Point, point }

// Segment number `id`, turned if need be so that it heads toward greater x.
pub data Track {
  id: Size,
  path: Size,
  start: Point,
  end: Point,
  heading: Heading,
  // The strand that it was in when the sweep last saw it.
  strand: Size? = none,
}

pub fn Track.middle_x(self) -> F64 { (@start.x + @end.x) / 2.0 }

// Whether the tracks name only the first `count` segments, and the first `strands` strands.
pub spec fn are_within(tracks: [Track], count: Int, strands: Int) -> Bool {
  every track in tracks {
    track.id < count and (if track.strand is some(strand) { strand < strands })
  }
}

// The y of the track's line at `x`, which may be past its ends.
fn Track.offset_at(self, x: F64) -> F64 { @start.y + (x - @start.x) * @heading.y / @heading.x }

// Tracks that run together between x = `from` and x = `to`, in order of their offsets.
pub data Lane { from: F64, to: F64, tracks: List<Track> }

// Starts a new lane wherever two tracks are more than `radius` apart sideways.
pub fn divide(tracks: [Track], from: F64, to: F64, radius: F64) -> List<Lane> {
  claim every count: Int, strands: Int {
    if are_within(tracks, count, strands) {
      every lane in result { are_within(lane.tracks, count, strands) }
    }
  }

  x = (from + to) / 2.0
  sorted = tracks.sorted_by(track => track.offset_at(x))

  var lanes = List<Lane>()
  for i, track in sorted {
    if i == 0 or gap(sorted[i - 1], track, x) > radius { lanes.push(Lane { from, to, tracks: [] }) }
    lanes[lanes.size - 1].tracks.push(track)
  }

  lanes
}

// The slice cuts slanted tracks at a slant, which makes them look farther apart than they are.
fn gap(a: Track, b: Track, x: F64) -> F64 {
  (b.offset_at(x) - a.offset_at(x)) * (a.heading.x + b.heading.x) / 2.0
}

// The part of a center line that's in one slice.
pub data Section { entry: Point, exit: Point, width: F64, path_count: Size }

pub fn Section.middle(self) -> Point { @entry.mix(@exit, 0.5) }

// One path's part of a lane: the range of x that it covers, and its tracks' offsets.
data Passage { from: F64, to: F64, total_offset: F64 = 0.0, count: Int = 0 }

// Returns none if the lane has fewer than `min_paths` paths. Each of them counts once, so that one
// with many laps can't drag the center toward itself.
pub fn Lane.section(self, min_paths: Int) -> Section? {
  proved require min_paths >= 1

  x = (@from + @to) / 2.0
  var by_path = Map<Size, Passage>(), flow = Point.zero()
  for i, track in @tracks {
    invariant every _, so_far in by_path { so_far.count <= i }

    edit passage = by_path.get_or_insert(track.path, Passage { from: @to, to: @from })
    passage.from = min(passage.from, max(track.start.x, @from))
    passage.to = max(passage.to, min(track.end.x, @to))
    passage.total_offset += track.offset_at(x)
    passage.count += 1
    flow += track.heading
  }

  if by_path.size < min_paths { return none }

  // The section starts once enough paths have arrived, and stops when too few are left.
  passages = by_path.values()
  from = passages.map(passage => passage.from).sorted_by(start => start)[min_paths - 1]
  to = max(from, passages.map(passage => passage.to).sorted_by(end => -end)[min_paths - 1])

  y = math.sum_of(passages, passage => passage.total_offset / F64(passage.count))
    / F64(passages.size)
  slope = flow.y / flow.x
  spread = @tracks[@tracks.size - 1].offset_at(x) - @tracks[0].offset_at(x)
  Section {
    entry: point(from, y + (from - x) * slope),
    exit: point(to, y + (to - x) * slope),
    width: spread * flow.x / flow.length(),
    path_count: passages.size,
  }
}
