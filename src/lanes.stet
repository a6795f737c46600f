// Divides one slice of a bundle into lanes. Here x runs along the bundle's axis.

import ./context { Context }
import ./tracks { Track, gap }

// Whether the tracks name only the first `count` segments, and the first `strands` strands.
pub spec fn are_within(tracks: [Track], count: Int, strands: Int) -> Bool {
  every track in tracks {
    track.id < count and (if track.strand is some(strand) { strand < strands })
  }
}

// Tracks that run together between x = `from` and x = `to`.
pub data Lane { from: F64, to: F64, tracks: List<Track> }

// Starts a new lane wherever two tracks are more than a radius apart sideways, and at the track of
// each segment that `is_edge`.
pub fn divide(
  context: Context,
  tracks: [Track],
  from: F64,
  to: F64,
  is_edge: fn(Size) -> Bool,
) -> List<Lane> {
  claim every count: Int, strands: Int {
    if are_within(tracks, count, strands) {
      every lane in result { are_within(lane.tracks, count, strands) }
    }
  }

  x = (from + to) / 2.0
  sorted = tracks.sorted_by(track => track.offset_at(x))

  var lanes = List<Lane>()
  for i, track in sorted {
    if i == 0 or gap(sorted[i - 1], track, x) > context.radius() or is_edge(track.id) {
      lanes.push(Lane { from, to, tracks: [] })
    }

    lanes[lanes.size - 1].tracks.push(track)
  }

  lanes
}

// Finds the busy lanes that this one would fall into, if it weren't for a few `changers` between
// them. Returns the segment at the lower edge of each but the lowest. The changers go to the side
// that they're nearer.
pub fn Lane.inner_edges(self, context: Context, changers: Set<Size>) -> List<Size> {
  proved require every track in @tracks { track.id < context.size() }

  (x, ids) = ((@from + @to) / 2.0, @tracks.map(track => track.id))

  // The tracks between `low` and `high` are all changers'. `between` has each path's highest.
  var edges = List<Size>(), low = 0, between = Map<Size, Size>()
  for high in 1..@tracks.size {
    while between.size >= context.min_paths and low + 1 < high {
      low += 1
      path = @tracks[low].path
      if between.get(path) == low { _ = between.swap_remove(path) }
    }

    is_apart = gap(@tracks[low], @tracks[high], x) > context.radius()
    if is_apart {
      edge = low + widest_gap(@tracks[low..=high], x)
      if context.has_enough_paths(ids[(edges.last() else 0)..edge]) { edges.push(edge) }
    }

    if is_apart or not changers.has(@tracks[high].path) {
      low = high
      between.clear()
    } else {
      between[@tracks[high].path] = high
    }
  }

  if edges.last() is some(edge) and not context.has_enough_paths(ids[edge..]) { _ = edges.pop() }

  edges.map(at => ids[at])
}

// The position of the track that's farthest from the one before it.
fn widest_gap(tracks: [Track], x: F64) -> Size {
  proved require tracks.size >= 2
  claim 0 < result < tracks.size

  var widest = 1
  for at in 2..tracks.size {
    if gap(tracks[at - 1], tracks[at], x) > gap(tracks[widest - 1], tracks[widest], x) {
      widest = at
    }
  }

  widest
}
