// Divides one slice of a bundle into lanes, and measures them. Here x runs along the bundle's axis.

import math
import ./context { Context }
import ./plane { Heading, Point, point }

// Segment number `id`, turned if need be so that it heads toward greater x.
pub data Track {
  id: Size,
  path: Size,
  start: Point,
  end: Point,
  heading: Heading,
  // The strand that it was in when the sweep last saw it.
  strand: Size? = none,
  // Whether its path carries on without a sharp turn, before it or after it.
  is_steady: Bool = false,
  // Whether it was in a crossing, and ran along neither road.
  is_turning: Bool = false,
  // Whether it's outside the bundle, and only there to show where its path goes.
  is_outside: Bool = false,
}

pub fn Track.middle_x(self) -> F64 { (@start.x + @end.x) / 2.0 }

fn Track.nearest_x(self, x: F64) -> F64 { x.clamp(@start.x, @end.x) }

fn Track.shortfall(self, x: F64) -> F64 { (x - @nearest_x(x)).abs() }

// Whether the tracks name only the first `count` segments, and the first `strands` strands.
pub spec fn are_within(tracks: [Track], count: Int, strands: Int) -> Bool {
  every track in tracks {
    track.id < count and (if track.strand is some(strand) { strand < strands })
  }
}

// The y of the track's line at `x`, which may be past its ends.
fn Track.offset_at(self, x: F64) -> F64 { @start.y + (x - @start.x) * @heading.y / @heading.x }

// Tracks that run together between x = `from` and x = `to`.
pub data Lane { from: F64, to: F64, tracks: List<Track> }

// Starts a new lane wherever two tracks are more than a radius apart sideways, and at the track of
// each segment that `is_edge`.
pub fn divide(
  context: Context,
  tracks: [Track],
  from: F64,
  to: F64,
  is_edge: fn(Size) -> Bool,
) -> List<Lane> {
  claim every count: Int, strands: Int {
    if are_within(tracks, count, strands) {
      every lane in result { are_within(lane.tracks, count, strands) }
    }
  }

  x = (from + to) / 2.0
  sorted = tracks.sorted_by(track => track.offset_at(x))

  var lanes = List<Lane>()
  for i, track in sorted {
    if i == 0 or gap(sorted[i - 1], track, x) > context.radius() or is_edge(track.id) {
      lanes.push(Lane { from, to, tracks: [] })
    }

    lanes[lanes.size - 1].tracks.push(track)
  }

  lanes
}

// The slice cuts slanted tracks at a slant, which makes them look farther apart than they are.
fn gap(a: Track, b: Track, x: F64) -> F64 {
  (b.offset_at(x) - a.offset_at(x)) * (a.heading.x + b.heading.x) / 2.0
}

// Finds the busy lanes that this one would fall into, if it weren't for a few `changers` between
// them. Returns the segment at the lower edge of each but the lowest. The changers go to the side
// that they're nearer.
pub fn Lane.inner_edges(self, context: Context, changers: Set<Size>) -> List<Size> {
  proved require every track in @tracks { track.id < context.size() }

  (x, ids) = ((@from + @to) / 2.0, @tracks.map(track => track.id))

  // The tracks between `low` and `high` are all changers'. `between` has each path's highest.
  var edges = List<Size>(), low = 0, between = Map<Size, Size>()
  for high in 1..@tracks.size {
    while between.size >= context.min_paths and low + 1 < high {
      low += 1
      path = @tracks[low].path
      if between.get(path) == low { _ = between.swap_remove(path) }
    }

    is_apart = gap(@tracks[low], @tracks[high], x) > context.radius()
    if is_apart {
      edge = low + widest_gap(@tracks[low..=high], x)
      if context.has_enough_paths(ids[(edges.last() else 0)..edge]) { edges.push(edge) }
    }

    if is_apart or not changers.has(@tracks[high].path) {
      low = high
      between.clear()
    } else {
      between[@tracks[high].path] = high
    }
  }

  if edges.last() is some(edge) and not context.has_enough_paths(ids[edge..]) { _ = edges.pop() }

  edges.map(at => ids[at])
}

// The position of the track that's farthest from the one before it.
fn widest_gap(tracks: [Track], x: F64) -> Size {
  proved require tracks.size >= 2
  claim 0 < result < tracks.size

  var widest = 1
  for at in 2..tracks.size {
    if gap(tracks[at - 1], tracks[at], x) > gap(tracks[widest - 1], tracks[widest], x) {
      widest = at
    }
  }

  widest
}

// A strand's shape in one slice. The middle of its paths runs from `entry` to `exit`, and halfway
// along, the outermost are at y = `lowest` and y = `highest`.
pub data Profile {
  entry: Point,
  exit: Point,
  lowest: F64,
  highest: F64,
  width: F64,
  path_count: Size,
}

pub fn Profile.middle(self) -> Point { @entry.mix(@exit, 0.5) }

pub fn Profile.covers(self, spot: Point, margin: F64) -> Bool {
  @entry.x - margin <= spot.x <= @exit.x + margin
    and @lowest - margin <= spot.y <= @highest + margin
}

// Returns none if the lane has fewer than `min_paths` paths. Each of them counts once, so that one
// with many laps can't drag the center toward itself. Each path's tracks have to be together.
pub fn Lane.profile(self, context: Context) -> Profile? {
  by_path = @tracks.chunks_by(track => track.path)
  if by_path.size < context.min_paths { return none }

  // The profile starts once enough paths have arrived, and stops when too few are left.
  arrivals = by_path.map(own => max(least(own, track => track.start.x), @from))
  departures = by_path.map(own => min(greatest(own, track => track.end.x), @to))
  from = nth_least(arrivals, context.min_paths, @from)
  to = max(from, -nth_least(departures.map(end => -end), context.min_paths, -@to))

  var flow = Point.zero()
  for track in @tracks { flow += track.heading }

  (x, slope) = ((from + to) / 2.0, flow.y / flow.x)
  offsets = by_path.map(own => offsets_at(own, x, slope))
  y = math.sum_of(offsets, own => own.mean) / F64(offsets.size)
  (lowest, highest) = (least(offsets, own => own.lowest), greatest(offsets, own => own.highest))
  Profile {
    entry: point(from, y + (from - x) * slope),
    exit: point(to, y + (to - x) * slope),
    lowest,
    highest,
    width: (highest - lowest) * flow.x / flow.length(),
    path_count: by_path.size,
  }
}

// None of the values is under `floor`. In a crowd most are just that, and there's no need to sort.
fn nth_least(values: [F64], n: Int, floor: F64) -> F64 {
  proved require 1 <= n <= values.size

  if values.count(value => value == floor) >= n { return floor }
  values.sorted_by(value => value)[n - 1]
}

// The y of one path's laps, halfway along a profile.
data Offsets { lowest: F64, mean: F64, highest: F64 }

// Measures one path's tracks at `x`. If none of them gets there, the nearest is carried to it along
// the flow's `slope`. Its own line could lead far from anywhere that a path has been.
fn offsets_at(tracks: [Track], x: F64, slope: F64) -> Offsets {
  proved require not tracks.is_empty()

  var lowest = F64.infinity(), highest = -F64.infinity(), total = 0.0, count = 0.0
  var nearest = tracks[0]
  for track in tracks {
    if track.shortfall(x) < nearest.shortfall(x) { nearest = track }
    if track.shortfall(x) == 0.0 {
      offset = track.offset_at(x)
      (lowest, highest) = (min(lowest, offset), max(highest, offset))
      (total, count) = (total + offset, count + 1.0)
    }
  }

  if count > 0.0 { return Offsets { lowest, mean: total / count, highest } }

  end = nearest.nearest_x(x)
  offset = nearest.offset_at(end) + (x - end) * slope
  Offsets { lowest: offset, mean: offset, highest: offset }
}

fn least<T>(items: [T], value_of: fn(T) -> F64) -> F64 {
  var found = F64.infinity()
  for item in items { found = min(found, value_of(item)) }
  found
}

fn greatest<T>(items: [T], value_of: fn(T) -> F64) -> F64 { -least(items, item => -value_of(item)) }
