// Measures a lane in one slice. Here x runs along the bundle's axis.

import math
import ./context { Context }
import ./plane { Point, point }
import ./tracks { Track }

// A strand's shape in one slice. The middle of its paths runs from `entry` to `exit`, and halfway
// along, the outermost are at y = `lowest` and y = `highest`.
pub data Profile {
  entry: Point,
  exit: Point,
  lowest: F64,
  highest: F64,
  width: F64,
  path_count: Size,
}

pub fn Profile.middle(self) -> Point { @entry.mix(@exit, 0.5) }

// Measures a lane's tracks between x = `left` and x = `right`. Returns none if they're on fewer
// than `min_paths` paths. Each of those counts once, so that one with many laps can't drag the
// center toward itself. Each path's tracks have to be together.
pub fn Profile.of(context: Context, tracks: [Track], left: F64, right: F64) -> Profile? {
  by_path = tracks.chunks_by(track => track.path)
  if by_path.size < context.min_paths { return none }

  // The profile starts once enough paths have arrived, and stops when too few are left.
  arrivals = by_path.map(own => max(least(own, track => track.start.x), left))
  departures = by_path.map(own => min(greatest(own, track => track.end.x), right))
  from = nth_least(arrivals, context.min_paths, left)
  to = max(from, -nth_least(departures.map(end => -end), context.min_paths, -right))

  var flow = Point.zero()
  for track in tracks { flow += track.heading }

  (x, slope) = ((from + to) / 2.0, flow.y / flow.x)
  offsets = by_path.map(own => offsets_at(own, x, slope))
  y = math.sum_of(offsets, own => own.mean) / F64(offsets.size)
  (lowest, highest) = (least(offsets, own => own.lowest), greatest(offsets, own => own.highest))
  Profile {
    entry: point(from, y + (from - x) * slope),
    exit: point(to, y + (to - x) * slope),
    lowest,
    highest,
    width: (highest - lowest) * flow.x / flow.length(),
    path_count: by_path.size,
  }
}

// None of the values is under `floor`. In a crowd most are just that, and there's no need to sort.
fn nth_least(values: [F64], n: Int, floor: F64) -> F64 {
  proved require 1 <= n <= values.size

  if values.count(value => value == floor) >= n { return floor }
  values.sorted_by(value => value)[n - 1]
}

// The y of one path's laps, halfway along a profile.
data Offsets { lowest: F64, mean: F64, highest: F64 }

// Measures one path's tracks at `x`. If none of them gets there, the nearest is carried to it along
// the flow's `slope`. Its own line could lead far from anywhere that a path has been.
fn offsets_at(tracks: [Track], x: F64, slope: F64) -> Offsets {
  proved require not tracks.is_empty()

  var lowest = F64.infinity(), highest = -F64.infinity(), total = 0.0, count = 0.0
  var nearest = tracks[0]
  for track in tracks {
    if track.shortfall(x) < nearest.shortfall(x) { nearest = track }
    if track.shortfall(x) == 0.0 {
      offset = track.offset_at(x)
      (lowest, highest) = (min(lowest, offset), max(highest, offset))
      (total, count) = (total + offset, count + 1.0)
    }
  }

  if count > 0.0 { return Offsets { lowest, mean: total / count, highest } }

  end = nearest.nearest_x(x)
  offset = nearest.offset_at(end) + (x - end) * slope
  Offsets { lowest: offset, mean: offset, highest: offset }
}

fn least<T>(items: [T], value_of: fn(T) -> F64) -> F64 {
  var found = F64.infinity()
  for item in items { found = min(found, value_of(item)) }
  found
}

fn greatest<T>(items: [T], value_of: fn(T) -> F64) -> F64 { -least(items, item => -value_of(item)) }
