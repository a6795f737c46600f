// Divides one slice of a bundle into lanes, and measures them. Here x runs along the bundle's axis.

import ./plane { Heading, Point, point }

// Segment number `id`, turned if need be so that it heads toward greater x.
pub data Track {
  id: Size,
  path: Size,
  start: Point,
  end: Point,
  heading: Heading,
  // The strand that it was in when the sweep last saw it.
  strand: Size? = none,
}

pub fn Track.middle_x(self) -> F64 { (@start.x + @end.x) / 2.0 }

// The y of the track's line at `x`, which may be past its ends.
fn Track.offset_at(self, x: F64) -> F64 { @start.y + (x - @start.x) * @heading.y / @heading.x }

// The point of the track that's nearest to `x`.
fn Track.point_near(self, x: F64) -> Point {
  if x <= @start.x { @start } else if x >= @end.x { @end } else { point(x, @offset_at(x)) }
}

// Tracks that run together between x = `from` and x = `to`, in order of their offsets.
pub data Lane { from: F64, to: F64, tracks: List<Track> }

// Starts a new lane wherever two tracks are more than `radius` apart sideways.
pub fn divide(tracks: [Track], from: F64, to: F64, radius: F64) -> List<Lane> {
  x = (from + to) / 2.0
  sorted = tracks.sorted_by(track => track.offset_at(x))

  var lanes = List<Lane>()
  for i, track in sorted {
    if i == 0 or gap(sorted[i - 1], track, x) > radius { lanes.push(Lane { from, to, tracks: [] }) }
    lanes[lanes.size - 1].tracks.push(track)
  }

  lanes
}

// The slice cuts slanted tracks at a slant, which makes them look farther apart than they are.
fn gap(a: Track, b: Track, x: F64) -> F64 {
  (b.offset_at(x) - a.offset_at(x)) * (a.heading.x + b.heading.x) / 2.0
}

pub fn Lane.path_count(self) -> Int { Set.of(@tracks.map(track => track.path)).size }

// Where a lane's paths enter its slice, pass through it and leave it, on average.
pub data Section { entry: Point, center: Point, exit: Point, width: F64 }

// One path's part of a lane.
data Passage { entry: Point, exit: Point, total: Point = Point.zero(), count: Int = 0 }

// Each path counts once, so that one with many laps can't drag the center toward itself.
pub fn Lane.section(self) -> Section {
  var passages = Map<Size, Passage>(), flow = Point.zero()
  for track in @tracks {
    (entry, exit) = (track.point_near(@from), track.point_near(@to))
    edit passage = passages.get_or_insert(track.path, Passage { entry, exit })
    if entry.x < passage.entry.x { passage.entry = entry }
    if exit.x > passage.exit.x { passage.exit = exit }
    passage.total += entry.mix(exit, 0.5)
    passage.count += 1
    flow += track.heading
  }

  x = (@from + @to) / 2.0
  spread = @tracks[@tracks.size - 1].offset_at(x) - @tracks[0].offset_at(x)
  Section {
    entry: mean(passages, passage => passage.entry),
    center: mean(passages, passage => passage.total / F64(passage.count)),
    exit: mean(passages, passage => passage.exit),
    width: spread * flow.x / flow.length(),
  }
}

fn mean(passages: Map<Size, Passage>, spot_of: fn(Passage) -> Point) -> Point {
  var total = Point.zero()
  for _, passage in passages { total += spot_of(passage) }
  total / F64(passages.size)
}
