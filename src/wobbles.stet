// Takes out the strands that jitter makes on top of a real one. A piece that heads too far off its
// road falls into another bundle, and enough such pieces in one place look like a corridor.

import math
import ./bundles { Bundle }
import ./context { Context }
import ./convoys { Stretch }
import ./ground
import ./plane
import ./stays { stays_in }
import ./sweep { Strand }

// How many radii a wobble may stick out past a strand's other paths. With less, a road of a few
// paths has false corridors. With more, a short way in from the side is taken for a wobble.
const leeway = 0.75

// A stay is on another's ground if it never leaves a busier strand that its path is in just before
// or after. It's a wobble if it also ends within two radii of where it began. But one that
// `min_paths` paths make between exactly the same two points is no accident, and is on its own
// ground.
type Footing = own_ground | others_ground | wobble

// Sweeps each strand that's mostly wobbles again, without the stays that are on another's ground.
// That leaves any real branch that the wobbles led into.
pub fn take_out(context: Context, strands: [Strand]) -> List<Strand> {
  proved require sweep.are_of(strands, context.size())
  claim sweep.are_of(result, context.size())

  footings = footings_of(context, strands)

  var kept = List<Strand>()
  for strand in strands {
    if 2 * strand.members.count(id => footings[id] is :wobble) <= strand.members.size {
      kept.push(strand)
      continue
    }

    members = strand.members.filter(id => footings[id] is :own_ground)
    if not members.is_empty() {
      kept.append(sweep.strands(context, Bundle { axis: strand.axis, members }))
    }
  }

  kept
}

fn footings_of(context: Context, strands: [Strand]) -> List<Footing> {
  proved require sweep.are_of(strands, context.size())
  claim result.size == context.size()

  // A stay and its reverse count together, since they share a strand if direction is ignored.
  guests = convoys.droppable(context, guests_in(context, strands), is_either_way: true)

  var footings = List.filled(context.size(), Footing.own_ground)
  for guest in guests {
    (start, end) = (context.segments[guest.first].start, context.segments[guest.end - 1].end)
    is_brief = plane.distance(start, end) < 2.0 * context.radius()
    for id in guest.first..guest.end {
      footings[id] = if is_brief { :wobble } else { :others_ground }
    }
  }

  footings
}

// The stays that never leave a busier strand that their path is in just before or after.
fn guests_in(context: Context, strands: [Strand]) -> List<Stretch> {
  proved require sweep.are_of(strands, context.size())
  claim convoys.are_within(result, context.size())

  all = stays_in(context, sweep.labels_of(context, strands))
  travel = strands.map(strand => math.sum_of(strand.members, id => context.segments[id].length))
  is_short = strands.map(strand => strand.is_short(context))

  var guests = List<Stretch>()
  for at, stay in all {
    has_host = all[max(at - 1, 0)..min(at + 2, all.size)].any(other => {
      context.share_a_path(other.first, stay.first)
        and travel[other.strand] > travel[stay.strand]
        and not is_short[other.strand]
        and context.segments[stay.first..stay.end].all(
          own => ground.encloses(strands[other.strand], own, leeway * context.radius())
        )
    })

    if has_host { guests.push(Stretch { first: stay.first, end: stay.end }) }
  }

  guests
}
