// Takes out the strands that jitter makes on top of a real one. A piece that heads too far off its
// road falls into another bundle, and enough such pieces in one place look like a corridor.

import math
import ./bundles { Bundle }
import ./plane
import ./segments { Closeness, Segment, path_count }
import ./stays { Stay, stays_in }
import ./sweep { Strand }

// How many radii a wobble may stick out past a strand's other paths. With less, a road of a few
// paths has false corridors. With more, a short way in from the side is taken for a wobble.
const leeway = 0.75

// A stay is on another's ground if it never leaves a busier strand that its path is in just before
// or after. It's a wobble if it also ends within two radii of where it began. But one that
// `min_paths` paths make between exactly the same two points is no accident, and is on its own
// ground.
type Footing = own_ground | others_ground | wobble

// Sweeps each strand that's mostly wobbles again, without the stays that are on another's ground.
// That leaves any real branch that the wobbles led into. The segments have to be listed path by
// path, and in order within each.
pub fn take_out(
  segments: [Segment],
  strands: [Strand],
  closeness: Closeness,
  min_paths: Int,
) -> List<Strand> {
  proved require sweep.are_of(strands, segments.size), min_paths >= 1
  claim sweep.are_of(result, segments.size)

  footings = footings_of(segments, strands, closeness.sideways, min_paths)

  var kept = List<Strand>()
  for strand in strands {
    if 2 * strand.members.count(id => footings[id] is :wobble) <= strand.members.size {
      kept.push(strand)
      continue
    }

    members = strand.members.filter(id => footings[id] is :own_ground)
    if not members.is_empty() {
      kept.append(
        sweep.strands(segments, Bundle { axis: strand.axis, members }, closeness, min_paths)
      )
    }
  }

  kept
}

fn footings_of(
  segments: [Segment],
  strands: [Strand],
  radius: F64,
  min_paths: Int,
) -> List<Footing> {
  proved require sweep.are_of(strands, segments.size)
  claim result.size == segments.size

  var guests = guests_in(segments, strands, radius)
  guests.sort_by(stay => ends(stay, segments))

  var footings = List.filled(segments.size, Footing.own_ground)
  for alike in guests.chunks_by(stay => ends(stay, segments)) {
    // Paths with just the same points mustn't be solo.
    if alike.size >= min_paths
        and path_count(alike.map(stay => stay.first), segments) >= min_paths {
      continue
    }

    for stay in alike {
      is_brief =
        plane.distance(segments[stay.first].start, segments[stay.end - 1].end) < 2.0 * radius
      for id in stay.first..stay.end {
        footings[id] = if is_brief { :wobble } else { :others_ground }
      }
    }
  }

  footings
}

// The stays that never leave a busier strand that their path is in just before or after.
fn guests_in(segments: [Segment], strands: [Strand], radius: F64) -> List<Stay> {
  proved require sweep.are_of(strands, segments.size)
  claim every stay in result { stay.first < stay.end <= segments.size }

  all = stays_in(segments, sweep.labels_of(segments, strands))
  travel = strands.map(strand => math.sum_of(strand.members, id => segments[id].length))
  is_short = strands.map(strand => strand.is_short(radius))

  var guests = List<Stay>()
  for at, stay in all {
    has_host = all[max(at - 1, 0)..min(at + 2, all.size)].any(other => {
      segments[other.first].path == segments[stay.first].path
        and travel[other.strand] > travel[stay.strand]
        and not is_short[other.strand]
        and segments[stay.first..stay.end].all(
          own => strands[other.strand].covers(own, leeway * radius)
        )
    })

    if has_host { guests.push(stay) }
  }

  guests
}

// The same for a stay and its reverse, which share a strand if direction is ignored.
fn ends(stay: Stay, segments: [Segment]) -> ((F64, F64), (F64, F64)) {
  proved require stay.first < stay.end <= segments.size

  start = (segments[stay.first].start.x, segments[stay.first].start.y)
  end = (segments[stay.end - 1].end.x, segments[stay.end - 1].end.y)
  if start < end { (start, end) } else { (end, start) }
}
