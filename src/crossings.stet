// Keeps two roads apart where they cross. Both can be in one bundle, since it follows its paths
// around their turns, and their lanes then run into each other.
//
// Roads cross if each has `min_paths` paths that go right across the other, at over `max_angle`. At
// a fork or a merge no paths do that, and it doesn't matter how many others turn.

import ./bundles { Bundle }
import ./context { Context }
import ./lanes { Lane, Runner, are_within }
import ./plane { Heading, Point }
import ./tracks { Frame, Track }

// The cosine and the sine of 12 degrees. A piece that's this close to a road's heading runs along
// it, and one that's any farther is on its way across. Roads that must stay apart differ by 15.
const along_cosine = 0.978
const along_sine = 0.208

// The cosine of 45 degrees. A piece that has a sharper turn at both ends goes straight across
// nothing, which saves following each of the paths that mill about in one place.
const steady_cosine = 0.7071

// What this module knows about a runner.
pub type Mark {
  // Whether its path carries on without a sharp turn, before it or after it.
  is_steady: Bool,
  // Whether it's outside the bundle, and only there to show where its path goes. It's in no lane.
  pub readonly is_outside: Bool,
  // Whether it ran along neither road in the latest crossing that it was in.
  pub readonly is_turning: Bool = false,
}

// Where a road is in one slice. Its tracks are from `lowest` to `highest` left of the origin, as
// seen along `heading`.
data Band { heading: Heading, lowest: F64, highest: F64 }

// Paths that go across a band alike, and the sums of their headings short of it, in the slice, and
// past it.
data Passage {
  paths: Set<Size> = Set(),
  before: Point = Point.zero(),
  during: Point = Point.zero(),
  after: Point = Point.zero(),
}

// The bundle's runners, and the outsiders by which paths come straight into it or go straight on
// out of it. Without those, a road that leaves the bundle in the middle of a crossing would seem to
// end.
pub fn runners_of(context: Context, frame: Frame, bundle: Bundle) -> List<Runner> {
  proved require bundle.is_of(context.size())
  claim are_within(result, context.size(), 0)

  var runners = bundle.members.map(id => runner_for(context, frame, id, is_outside: false))
  var ids = copy bundle.members
  ids.sort_by_int(id => id)
  for i, id in ids {
    for is_forward in [false, true] {
      member = ids.get(if is_forward { i + 1 } else { i - 1 })
      var last = id
      for _ in 0..2 {
        next = context.next_along(last, is_forward) else break
        if next == member
            or context.cosine_between(next, id) < along_cosine
            or not context.may_join(next, bundle.axis) {
          break
        }

        runners.push(runner_for(context, frame, next, is_outside: true))
        last = next
      }
    }
  }

  runners
}

fn runner_for(context: Context, frame: Frame, id: Size, is_outside: Bool) -> Runner {
  proved require id < context.size()

  is_steady = [false, true].any(is_forward => {
    context.next_along(id, is_forward) is some(next)
      and context.cosine_between(next, id) >= steady_cosine
  })

  Runner { track: frame.track(id, context.segments[id]), mark: Mark { is_steady, is_outside } }
}

// Whether the lane has no crossing and no outsiders, so that `roads_in` would leave it as it is.
pub fn is_one_road(context: Context, frame: Frame, lane: [Runner]) -> Bool {
  proved require every runner in lane { runner.track.id < context.size() }

  not lane.any(runner => runner.mark.is_outside) and crossing_in(context, frame, lane) is none
}

// Shares out a lane's runners among the roads that cross in it, and marks those that are turning.
// The outsiders are left out. `drafts` is how many there are so far.
pub fn roads_in(
  context: Context,
  frame: Frame,
  take lane: Lane,
  drafts: ProofOnly<Int>,
) -> List<List<Runner>> {
  proved require are_within(lane, context.size(), drafts)
  claim every road in result { are_within(road, context.size(), drafts) }

  var roads = List<List<Runner>>(), rest = lane
  while crossing_in(context, frame, rest) is some((one, other)) {
    invariant are_within(rest, context.size(), drafts)
    invariant every road in roads { are_within(road, context.size(), drafts) }

    leeway = min(along_sine, one.cross(other).abs() / 4.0)
    var own = List<Runner>(), others = List<Runner>()
    for runner in rest {
      heading = runner.track.heading
      if heading.dot(one) >= max(heading.dot(other), context.closeness.cosine) {
        own.push(on_road(runner, one, leeway))
      } else {
        others.push(on_road(runner, other, leeway))
      }
    }

    if own.is_empty() or others.is_empty() { break }
    roads.push(own)
    rest = others
  }

  roads.push(rest)
  roads.map(road => road.filter(runner => not runner.mark.is_outside))
}

// Marks the runner as turning if the sine of its angle to the `road` is over `leeway`.
fn on_road(runner: Runner, road: Heading, leeway: F64) -> Runner {
  is_turning = runner.track.heading.cross(road).abs() > leeway
  Runner { ..runner, mark: Mark { ..runner.mark, is_turning } }
}

// Paths that cut the corner between two roads make no lane of their own, which would be a fork.
pub fn with_turners_attached(take found: List<Lane>) -> List<Lane> {
  claim every count: Int, drafts: Int {
    if (every lane in old found { are_within(lane, count, drafts) }) {
      every lane in result { are_within(lane, count, drafts) }
    }
  }

  var kept = List<Lane>()
  for lane in take found {
    if edit kept.last() is some(last) and (is_all_turning(last) or is_all_turning(lane)) {
      last.extend(lane)
    } else {
      kept.push(lane)
    }
  }

  kept
}

fn is_all_turning(lane: Lane) -> Bool { lane.all(runner => runner.mark.is_turning) }

// The headings of two roads that each go right across the other. The search starts from the track
// that heads farthest to one side, which is on a road, or else is a wobble that a road goes across.
fn crossing_in(context: Context, frame: Frame, lane: [Runner]) -> (Heading, Heading)? {
  proved require every runner in lane { runner.track.id < context.size() }

  if lane.size / 2 < context.min_paths { return none }
  outermost = try lane.min_by(runner => runner.track.heading.y)
  first = try road_across(context, frame, outermost.track.heading, lane)
  other = try road_across(context, frame, unit(first.during), lane)
  one = try road_across(context, frame, unit(other.during), lane)

  // The two arms of a Y seem to go across each other too, but then they head the same way.
  limit = min(context.closeness.cosine, along_cosine)
  if unit(one.before).dot(unit(other.before)) >= limit
      or unit(one.after).dot(unit(other.after)) >= limit {
    return none
  }

  (unit(one.during), unit(other.during))
}

fn unit(sum: Point) -> Heading { plane.heading(Point.zero(), sum) }

// Adds up `min_paths` paths that head alike, and go right across the tracks that run along
// `heading`.
fn road_across(context: Context, frame: Frame, heading: Heading, lane: [Runner]) -> Passage? {
  proved require every runner in lane { runner.track.id < context.size() }

  if lane.all(runner => runner.track.heading.dot(heading) >= context.closeness.cosine) {
    return none
  }

  band = try band_along(heading, lane)

  var roads = List<Passage>()
  for runner in lane {
    track = runner.track
    if not runner.mark.is_steady or track.heading.dot(heading) >= context.closeness.cosine {
      continue
    }

    (before, after) = way_across(context, frame, band, track) else continue

    at = roads.find_where(road => unit(road.during).dot(track.heading) >= along_cosine)
      else roads.size
    if at == roads.size { roads.push(Passage {}) }

    edit road = roads[at]
    (road.before, road.during, road.after) =
      (road.before + before, road.during + track.heading, road.after + after)
    road.paths.add(track.path)
    if road.paths.size >= context.min_paths { return roads.swap_remove(at) }
  }

  none
}

fn band_along(heading: Heading, lane: [Runner]) -> Band? {
  var lowest = F64.infinity(), highest = -F64.infinity()
  for runner in lane {
    track = runner.track
    if track.heading.dot(heading) < along_cosine { continue }
    offset = heading.cross(track.start.mix(track.end, 0.5))
    (lowest, highest) = (min(lowest, offset), max(highest, offset))
  }

  if lowest <= highest { Band { heading, lowest, highest } } else { none }
}

// The ways that the track's path heads a radius short of the band, and a radius past it. Returns
// none if the path stops, turns back or runs along the band before it gets that far.
fn way_across(context: Context, frame: Frame, band: Band, track: Track) -> (Heading, Heading)? {
  proved require track.id < context.size()

  (segments, radius) = (context.segments[..], context.radius())
  left = band.heading.perpendicular()
  (across, near, far) = if frame.turn(segments[track.id].heading).dot(left) > 0.0 {
    (left, band.lowest, band.highest)
  } else {
    (-left, -band.highest, -band.lowest)
  }

  var first = track.id, last = track.id
  while frame.place(segments[first].start).dot(across) > near - radius {
    first = try context.next_along(first, false)
    if frame.turn(segments[first].heading).dot(across) < along_sine { return none }
  }

  while frame.place(segments[last].end).dot(across) < far + radius {
    last = try context.next_along(last, true)
    if frame.turn(segments[last].heading).dot(across) < along_sine { return none }
  }

  // If direction is ignored, the track can be its segment turned around.
  (before, after) = (frame.turn(segments[first].heading), frame.turn(segments[last].heading))
  if frame.turn(segments[track.id].heading).x > 0.0 { (before, after) } else { (-after, -before) }
}
