// Keeps two roads apart where they cross. Both can be in one bundle, since it follows its paths
// around their turns, and their lanes then run into each other.
//
// Roads cross if each has `min_paths` paths that go right across the other, at over `max_angle`. At
// a fork or a merge no paths do that, and it doesn't matter how many others turn.

part of sweep

// The cosine and the sine of 12 degrees. A piece that's this close to a road's heading runs along
// it, and one that's any farther is on its way across. Roads that must stay apart differ by 15.
const along_cosine = 0.978
const along_sine = 0.208

// The cosine of 45 degrees. A piece that has a sharper turn at both ends goes straight across
// nothing, which saves following each of the paths that mill about in one place.
const steady_cosine = 0.7071

// Where a road is in one slice. Its tracks are from `lowest` to `highest` left of the origin, as
// seen along `heading`.
data Band { heading: Heading, lowest: F64, highest: F64 }

// Paths that go across a band alike, and the sums of their headings short of it, in the slice, and
// past it.
data Passage {
  paths: Set<Size> = Set(),
  before: Point = Point.zero(),
  during: Point = Point.zero(),
  after: Point = Point.zero(),
}

// What it takes to follow the paths of a bundle's tracks, which may go on outside it.
data Surroundings { context: read Context, frame: Frame }

// The bundle's tracks, and the outsiders by which paths come straight into it or go straight on out
// of it. Without those, a road that leaves the bundle in the middle of a crossing would seem to
// end.
fn Surroundings.tracks_of(self, bundle: Bundle) -> List<Track> {
  proved require bundle.is_of(@context.size())
  claim are_within(result, @context.size(), 0)

  var tracks = bundle.members.map(id => @track(id)), ids = copy bundle.members
  ids.sort_by_int(id => id)
  for i, id in ids {
    for is_forward in [false, true] {
      member = ids.get(if is_forward { i + 1 } else { i - 1 })
      var last = id
      for _ in 0..2 {
        next = @context.next_along(last, is_forward) else break
        if next == member
            or @context.cosine_between(next, id) < along_cosine
            or not @context.may_join(next, bundle.axis) {
          break
        }

        tracks.push(Track { ..@track(next), is_outside: true })
        last = next
      }
    }
  }

  tracks
}

fn Surroundings.track(self, id: Size) -> Track {
  proved require id < @context.size()

  is_steady = [false, true].any(is_forward => {
    @context.next_along(id, is_forward) is some(next)
      and @context.cosine_between(next, id) >= steady_cosine
  })

  Track { ..@frame.track(id, @context.segments[id]), is_steady }
}

// Divides a slice as `lanes.divide` does, but gives each of the roads that cross in it its own
// lanes, and leaves out the outsiders. `strands` is how many there are so far.
fn Surroundings.lanes_in(
  self,
  tracks: [Track],
  from: F64,
  to: F64,
  strands: ProofOnly<Int>,
  is_edge: fn(Size) -> Bool,
) -> List<Lane> {
  proved require are_within(tracks, @context.size(), strands)
  claim every lane in result { are_within(lane.tracks, @context.size(), strands) }

  var found = List<Lane>()
  for lane in take lanes.divide(@context, tracks, from, to, id => is_edge(id)) {
    invariant every done in found { are_within(done.tracks, @context.size(), strands) }

    if not lane.tracks.any(track => track.is_outside) and @crossing_in(lane.tracks) is none {
      found.push(lane)
      continue
    }

    for road in @roads_in(take lane.tracks, strands) {
      own = road.filter(track => not track.is_outside)
      found.append(with_turners_attached(lanes.divide(@context, own, from, to, id => is_edge(id))))
    }
  }

  found
}

// Shares out a lane's tracks among the roads that cross in it, and marks those that are turning.
fn Surroundings.roads_in(
  self,
  take tracks: List<Track>,
  strands: ProofOnly<Int>,
) -> List<List<Track>> {
  proved require are_within(tracks, @context.size(), strands)
  claim every road in result { are_within(road, @context.size(), strands) }

  var roads = List<List<Track>>(), rest = tracks
  while @crossing_in(rest) is some((one, other)) {
    invariant are_within(rest, @context.size(), strands)
    invariant every road in roads { are_within(road, @context.size(), strands) }

    leeway = min(along_sine, one.cross(other).abs() / 4.0)
    var own = List<Track>(), others = List<Track>()
    for track in rest {
      if track.heading.dot(one) >= max(track.heading.dot(other), @context.closeness.cosine) {
        own.push(Track { ..track, is_turning: track.heading.cross(one).abs() > leeway })
      } else {
        others.push(Track { ..track, is_turning: track.heading.cross(other).abs() > leeway })
      }
    }

    if own.is_empty() or others.is_empty() { break }
    roads.push(own)
    rest = others
  }

  roads.push(rest)
  roads
}

// Paths that cut the corner between two roads make no lane of their own, which would be a fork.
fn with_turners_attached(take found: List<Lane>) -> List<Lane> {
  claim every count: Int, strands: Int {
    if (every lane in old found { are_within(lane.tracks, count, strands) }) {
      every lane in result { are_within(lane.tracks, count, strands) }
    }
  }

  var kept = List<Lane>()
  for lane in take found {
    if edit kept.last() is some(last) and (is_all_turning(last) or is_all_turning(lane)) {
      last.tracks.extend(lane.tracks)
    } else {
      kept.push(lane)
    }
  }

  kept
}

fn is_all_turning(lane: Lane) -> Bool { lane.tracks.all(track => track.is_turning) }

// The headings of two roads that each go right across the other. The search starts from the track
// that heads farthest to one side, which is on a road, or else is a wobble that a road goes across.
fn Surroundings.crossing_in(self, tracks: [Track]) -> (Heading, Heading)? {
  proved require every track in tracks { track.id < @context.size() }

  if tracks.size / 2 < @context.min_paths { return none }
  outermost = try tracks.min_by(track => track.heading.y)
  first = try @road_across(outermost.heading, tracks)
  other = try @road_across(unit(first.during), tracks)
  one = try @road_across(unit(other.during), tracks)

  // The two arms of a Y seem to go across each other too, but then they head the same way.
  limit = min(@context.closeness.cosine, along_cosine)
  if unit(one.before).dot(unit(other.before)) >= limit
      or unit(one.after).dot(unit(other.after)) >= limit {
    return none
  }

  (unit(one.during), unit(other.during))
}

fn unit(sum: Point) -> Heading { plane.heading(Point.zero(), sum) }

// Adds up `min_paths` paths that head alike, and go right across the tracks that run along
// `heading`.
fn Surroundings.road_across(self, heading: Heading, tracks: [Track]) -> Passage? {
  proved require every track in tracks { track.id < @context.size() }

  if tracks.all(track => track.heading.dot(heading) >= @context.closeness.cosine) { return none }
  band = try band_along(heading, tracks)

  var roads = List<Passage>()
  for track in tracks {
    if not track.is_steady or track.heading.dot(heading) >= @context.closeness.cosine { continue }
    (before, after) = @way_across(band, track) else continue

    at = roads.find_where(road => unit(road.during).dot(track.heading) >= along_cosine)
      else roads.size
    if at == roads.size { roads.push(Passage {}) }

    edit road = roads[at]
    (road.before, road.during, road.after) =
      (road.before + before, road.during + track.heading, road.after + after)
    road.paths.add(track.path)
    if road.paths.size >= @context.min_paths { return roads.swap_remove(at) }
  }

  none
}

fn band_along(heading: Heading, tracks: [Track]) -> Band? {
  var lowest = F64.infinity(), highest = -F64.infinity()
  for track in tracks {
    if track.heading.dot(heading) < along_cosine { continue }
    offset = heading.cross(track.start.mix(track.end, 0.5))
    (lowest, highest) = (min(lowest, offset), max(highest, offset))
  }

  if lowest <= highest { Band { heading, lowest, highest } } else { none }
}

// The ways that the track's path heads a radius short of the band, and a radius past it. Returns
// none if the path stops, turns back or runs along the band before it gets that far.
fn Surroundings.way_across(self, band: Band, track: Track) -> (Heading, Heading)? {
  proved require track.id < @context.size()

  (segments, radius) = (@context.segments[..], @context.radius())
  left = band.heading.perpendicular()
  (across, near, far) = if @frame.turn(segments[track.id].heading).dot(left) > 0.0 {
    (left, band.lowest, band.highest)
  } else {
    (-left, -band.highest, -band.lowest)
  }

  var first = track.id, last = track.id
  while @frame.place(segments[first].start).dot(across) > near - radius {
    first = try @context.next_along(first, false)
    if @frame.turn(segments[first].heading).dot(across) < along_sine { return none }
  }

  while @frame.place(segments[last].end).dot(across) < far + radius {
    last = try @context.next_along(last, true)
    if @frame.turn(segments[last].heading).dot(across) < along_sine { return none }
  }

  // If direction is ignored, the track can be its segment turned around.
  (before, after) = (@frame.turn(segments[first].heading), @frame.turn(segments[last].heading))
  if @frame.turn(segments[track.id].heading).x > 0.0 { (before, after) } else { (-after, -before) }
}
