// Gives each stretch of a road to just one bundle.
//
// A bundle goes by each piece's own heading. So where a busy road bends out of one bundle and into
// the next, its pieces are shared out between them, and both have a strand there. The more paths
// there are, the farther those overlap.
//
// Each strand in turn, largest first, takes over the pieces that have leaked from it, which are
// those that still run on its ground. But where the road has turned too far for them to join it,
// it gives up that whole stretch instead.

import math
import ./bundles { Bundle }
import ./context { Context }
import ./convoys { Stretch }
import ./ground { Ground }
import ./plane { Heading, Point }
import ./segments { Segment, are_labels, are_under }
import ./sweep { Strand }

// The cosine of 30 degrees. A piece that heads farther than this from a road is a wobble, or is
// leaving it. Noise sets that limit, so it doesn't follow `max_angle`.
const leak_cosine = 0.866

// In radii. If a path can't join a strand for just this far, it's solo there, and with the default
// slack that's only a pause. It's also the least that's left between two stretches that are given
// up, since a path could step right over a shorter corridor.
const longest_pause = 4.0

// In segments. The strands that random walks make by chance have up to 120 or so, and this leaves
// some room over that.
const large_strand = 200

// A stretch of road, by its stations.
data Span { from: F64, to: F64 }

// Says which bundle has each segment so far.
type Deal {
  context: read Context,
  // The strands of a first sweep, and for each segment, the one that it's still in.
  strands: [Strand],
  labels: List<Size?>,
  // Each bundle's axis, and each segment's bundle.
  axes: List<Heading>,
  holders: List<Size?>,
  // Whether a strand has had its say about a segment, so that a smaller one has none.
  is_settled: List<Bool>,
}
  claim sweep.are_of(@strands, @context.size()) and @is_settled.size == @context.size()
  claim are_labels(@labels, @context.size(), @strands.size)
  claim are_labels(@holders, @context.size(), @axes.size)

// Settles who has each stretch, given the strands that were `swept` from the bundles. A bundle that
// gains or loses a segment gets new strands, which come after the others.
pub fn resolve(context: Context, bundles: [Bundle], take swept: List<Strand>) -> List<Strand> {
  proved require sweep.are_of(swept, context.size())
  proved require every bundle in bundles { bundle.is_of(context.size()) }
  claim sweep.are_of(result, context.size())

  var holders = List<Size?>.filled(context.size(), none)
  for number, bundle in bundles {
    for id in bundle.members { holders[id] = number }
  }

  changed = changed_bundles(context, swept, holders, bundles)

  // A strand's members are all in the bundle that it was swept from.
  swept.retain(strand => {
    not (strand.members.first() is some(id) and holders[id] is some(source) and changed.has(source))
  })

  for _, bundle in changed {
    if not bundle.members.is_empty() { swept.append(sweep.strands(context, bundle)) }
  }

  swept
}

// The bundles that are new or different once every strand is settled, by their numbers.
fn changed_bundles(
  context: Context,
  strands: [Strand],
  holders: [Size?],
  bundles: [Bundle],
) -> Map<Size, Bundle> {
  proved require sweep.are_of(strands, context.size()),
    are_labels(holders, context.size(), bundles.size)
  claim every _, bundle in result { are_under(bundle.members, context.size()) }

  // Paths that mill about make a strand that's about as wide as it's long, and that's no road.
  var roads = List<Size>()
  for number, strand in strands {
    if strand.length() >= max(longest_pause * context.radius(), 2.0 * strand.width) {
      roads.push(number)
    }
  }

  var changed = Map<Size, Bundle>()
  if roads.is_empty() or bundles.size < 2 { return changed }

  var deal = Deal {
    context,
    strands,
    labels: sweep.labels_of(context, strands),
    axes: bundles.map(bundle => bundle.axis),
    holders,
    is_settled: List.filled(context.size(), false),
  }

  roads.sort_by_int(number => -strands[number].members.size)
  for number in roads { deal.settle(number) }

  var is_changed = List.filled(deal.axes.size, false)
  for id, holder in deal.holders {
    if holder == holders[id] { continue }
    if holder is some(number) { is_changed[number] = true }
    if holders[id] is some(number) { is_changed[number] = true }
  }

  for number, axis in deal.axes {
    if is_changed[number] { changed[number] = Bundle { axis, members: [] } }
  }

  for id, holder in deal.holders {
    if holder is some(number) and is_changed[number] and edit changed.get(number) is some(bundle) {
      bundle.members.push(id)
    }
  }

  changed
}

// Decides who has each stretch of the ground of strand number `host`.
fn Deal.settle(edit self, host: Size) {
  proved require host < @strands.size
  claim @axes.size >= (old @axes).size

  own = @strands[host].members.filter(id => @labels[id] == host)
  bundle = @holders[own.first() else return] else return
  land = Ground.of(@strands[host], @context.radius() / 2.0) else return

  // A stray piece here and there makes no second strand, and nor does a wobble.
  contested = @leaks_held_by_others(own, host, bundle, land)
  if not @context.has_enough_paths(contested) or @is_tangle(own, land) {
    for id in own { @is_settled[id] = true }
    return
  }

  leaks = @take_in_leaks(own, host, @guests_of(host, bundle, contested, land), land)
  spans = @spans_lost(leaks, @axes[bundle], land)
  @share_out(own.filter(id => not @is_settled[id]) + leaks, spans, bundle, land)
}

// The leaks that head along the ground, and are in some bundle other than the host's.
fn Deal.leaks_held_by_others(
  self,
  own: [Size],
  host: Size,
  bundle: Size,
  land: Ground,
) -> List<Size> {
  proved require are_under(own, @context.size())
  claim are_under(result, @context.size())

  @leaks_from(own, host, land).filter(id => {
    @holders[id] is some(other) and other != bundle and @heads_along(id, land)
  })
}

// Counts the `guests` as the host's, and lists them in order with all that leaks from either.
fn Deal.take_in_leaks(
  edit self,
  own: [Size],
  host: Size,
  guests: [Size],
  land: Ground,
) -> List<Size> {
  proved require host < @strands.size
  proved require are_under(own, @context.size()), are_under(guests, @context.size())
  claim are_under(result, @context.size())

  for id in guests { @labels[id] = host }
  (guests + @leaks_from(own + guests, host, land)).sorted()
}

// Gives the segments in each of the `spans` to an heir, and the rest to `bundle`.
fn Deal.share_out(edit self, ids: [Size], spans: [Span], bundle: Size, land: Ground) {
  proved require are_under(ids, @context.size()), bundle < @axes.size
  claim @axes.size >= (old @axes).size

  var kept = List<Size>(), given = List.filled(spans.size, List<Size>())
  for id in ids {
    invariant every own in given { are_under(own, @context.size()) }

    station = land.station_of(@context.segments[id].middle())
    at = spans.partition_point(span => span.to < station)
    if at < spans.size and spans[at].from <= station { given[at].push(id) } else { kept.push(id) }
  }

  @give(kept, bundle)
  for own in given { @give(own, @heir_to(own.sorted(), bundle, land)) }
}

// Whether the segments are there by chance, as where paths wander across each other. There's no
// road to put right there, and sweeping all of that traffic again would take long.
//
// The limits aren't exact. Each lies between what winding roads and random walks gave in trials.
fn Deal.is_tangle(self, own: [Size], land: Ground) -> Bool {
  proved require are_under(own, @context.size())

  // Over half of a large tangle's segments usually stray from its course. A quarter of a road's do
  // at most, even with noise that's over the tolerance, so the limit is a third.
  strays = own.count(id => not @heads_along(id, land))
  if own.size >= large_strand { return strays > own.size / 3 }

  // Half of the small tangles would pass that test by chance, so theirs is stricter. With noise
  // under the tolerance, a road has far fewer strays than a tenth. And its paths follow it for ten
  // radii or more, where a tangle's mostly leave within four, so the limit is five.
  travel = math.sum_of(own, id => @context.segments[id].length) / F64(@context.path_count(own))
  strays > own.size / 10 or travel < 5.0 * @context.radius()
}

// Follows each path on from the segments `own`, both ways, for as long as it runs on the ground.
// It may wobble for under two radii at a time. The result is in order.
fn Deal.leaks_from(self, own: [Size], host: Size, land: Ground) -> List<Size> {
  proved require are_under(own, @context.size())
  claim are_under(result, @context.size())

  var leaks = List<Size>()
  for id in own {
    for is_forward in [false, true] {
      var last = id, sure = leaks.size, wobble = 0.0
      while wobble < 2.0 * @context.radius()
          and @context.next_along(last, is_forward) is some(next) {
        if @labels[next] == host { sure = leaks.size }
        if @labels[next] == host
            or @is_settled[next]
            or not land.covers(@context.segments[next].middle()) {
          break
        }

        leaks.push(next)
        wobble += @context.segments[next].length
        if @heads_along(next, land) { (sure, wobble) = (leaks.size, 0.0) }
        last = next
      }

      leaks.truncate(sure)
    }
  }

  leaks.sort()
  leaks.dedup()
  leaks
}

// The members of the strands that enough `leaks` are in, where those run along the ground. This
// finds the paths that never get into the host, or that stray on the way from it.
fn Deal.guests_of(self, host: Size, bundle: Size, leaks: [Size], land: Ground) -> List<Size> {
  proved require host < @strands.size, are_under(leaks, @context.size())
  claim are_under(result, @context.size())

  var by_rival = Map<Size, List<Size>>()
  for id in leaks {
    invariant every rival, ids in by_rival {
      rival < @strands.size and are_under(ids, @context.size())
    }

    if @labels[id] is some(rival) { by_rival.get_or_insert(rival, []).push(id) }
  }

  var guests = List<Size>()
  for rival, ids in by_rival {
    // Reading a larger strand for each small one that it meets would take quadratic time.
    members = @strands[rival].members
    if members.size > @strands[host].members.size or not @context.has_enough_paths(ids) { continue }

    guests.append(members.filter(id => {
      (segment, closeness) = (@context.segments[id], @context.closeness)
      @holders[id] != bundle
        and not @is_settled[id]
        and land.covers(segment.middle())
        and closeness.alignment(segment.heading, land.flow_at(segment.middle())) >= closeness.cosine
    }))
  }

  guests
}

fn Deal.heads_along(self, id: Size, land: Ground) -> Bool {
  proved require id < @context.size()

  segment = @context.segments[id]
  @context.closeness.alignment(segment.heading, land.course_at(segment.middle())) >= leak_cosine
}

// The stretches where a path's `leaks` can't join a strand along `axis` for too long. They're in
// order, and well apart from each other and from the ends of the ground that they don't take in.
fn Deal.spans_lost(self, leaks: [Size], axis: Heading, land: Ground) -> List<Span> {
  proved require are_under(leaks, @context.size())

  // A run needs only half a pause to count. At an end of the ground, the path goes on into the next
  // strand, which may leave it solo for the other half. Anywhere else it needs a whole one, with
  // the radius that's added on each side, and a shorter run couldn't reach that.
  radius = @context.radius()
  var lost = List<Span>()
  for (first, last) in @long_runs(@misfits(leaks, axis), longest_pause / 2.0) {
    (a, b) = (land.station_of(first.middle()), land.station_of(last.middle()))
    span = Span { from: min(a, b) - radius, to: max(a, b) + radius }
    is_at_end = span.from <= radius or span.to >= land.length() - radius
    if is_at_end or span.to - span.from >= longest_pause * radius { lost.push(span) }
  }

  lost.sort_by(span => span.from)
  var spans = List<Span>()
  for span in lost {
    if edit spans.last() is some(last) and span.from < last.to + longest_pause * radius {
      last.to = max(last.to, span.to)
    } else {
      spans.push(span)
    }
  }

  for edit span in spans {
    if span.from < longest_pause * radius { span.from = -F64.infinity() }
    if span.to > land.length() - longest_pause * radius { span.to = F64.infinity() }
  }

  spans
}

// Those of `ids` that can't join a strand along `axis`.
fn Deal.misfits(self, ids: [Size], axis: Heading) -> List<Size> {
  proved require are_under(ids, @context.size())
  claim are_under(result, @context.size())

  ids.filter(id => not @context.may_join(id, axis))
}

// The first and last segments of each run of one path that ends over `radii` from where it starts.
// The `ids` have to be in order.
fn Deal.long_runs(self, ids: [Size], radii: F64) -> List<(Segment, Segment)> {
  proved require are_under(ids, @context.size())

  var runs = List<(Segment, Segment)>(), first = 0
  for i, id in ids {
    if ids.get(i + 1) == id + 1 and @context.is_joined(id + 1) { continue }
    (head, tail) = (@context.segments[ids[first]], @context.segments[id])
    if plane.distance(head.start, tail.end) > radii * @context.radius() { runs.push((head, tail)) }
    first = i + 1
  }

  runs
}

// The bundle for a stretch that `giver` gives up. It's the one that has the most of it already, if
// the rest can join that. Otherwise it's a new one, which heads the way that the road does.
fn Deal.heir_to(edit self, ids: [Size], giver: Size, land: Ground) -> Size {
  proved require are_under(ids, @context.size())
  claim result < @axes.size and @axes.size >= (old @axes).size

  var counts = Map<Size, Int>(), best: Size? = none, most = 0
  for id in ids {
    if @holders[id] is some(holder) and holder != giver {
      counts.increment(holder)
      if counts.get(holder) is some(count) and count > most { (best, most) = (holder, count) }
    }
  }

  if best is some(heir) and @long_runs(@misfits(ids, @axes[heir]), longest_pause).is_empty() {
    return heir
  }

  var flow = Point.zero()
  for id in ids {
    flow += land.course_at(@context.segments[id].middle()) * @context.segments[id].length
  }

  @axes.push(plane.heading(Point.zero(), flow))
  @axes.size - 1
}

// Moves segments to a bundle. One that can't join it is in none, and so is one that was in none.
fn Deal.give(edit self, ids: [Size], bundle: Size) {
  proved require are_under(ids, @context.size()), bundle < @axes.size

  var misfits = List<Stretch>()
  for id in ids {
    @is_settled[id] = true
    if @holders[id] is none or @holders[id] == bundle { continue }
    @labels[id] = none
    if @context.may_join(id, @axes[bundle]) {
      @holders[id] = bundle
    } else {
      misfits.push(Stretch { first: id, end: id + 1 })
    }
  }

  // A convoy's segments stay in the bundle that they're in.
  for misfit in convoys.droppable(@context, misfits, is_either_way: false) {
    @holders[misfit.first] = none
  }
}
