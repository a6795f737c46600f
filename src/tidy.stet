// Tidies the places where corridors meet. Paths don't all turn or part at the same spot, so a bend
// or a fork leaves scraps of corridor, and short gaps in journeys that never left the crowd.

import ./context { Context }
import ./segments { are_labels, are_under }
import ./stays { Stay, stays_in }
import ./sweep { Strand }

// Returns the number of the strand that each segment is in.
pub fn label(context: Context, is_busy: [Bool], strands: [Strand]) -> List<Size?> {
  proved require sweep.are_of(strands, context.size()), is_busy.size == context.size()
  claim are_labels(result, context.size(), strands.size)

  swept = sweep.labels_of(context, strands)
  var is_scrap = scraps(context, swept, strands)
  for number in slivers(context, swept, strands) { is_scrap[number] = true }
  loop {
    var labels = swept.map(number => if is_scrap[try number] { none } else { number })
    close_gaps(context, edit labels, swept, is_busy, strands)

    // A scrap is needed after all, if without it enough paths to make a corridor are left solo.
    // This also spares convoys.
    var is_settled = true
    for number, strand in strands {
      if is_scrap[number]
          and context.has_enough_paths(strand.members.filter(id => labels[id] is none)) {
        (is_scrap[number], is_settled) = (false, false)
      }
    }

    if is_settled { return labels }
  }
}

// Marks each short strand, if a path goes straight between it and one that isn't short. A short
// strand that stands alone is a real finding.
fn scraps(context: Context, labels: [Size?], strands: [Strand]) -> List<Bool> {
  proved require are_labels(labels, context.size(), strands.size)
  claim result.size == strands.size

  is_short = strands.map(strand => strand.is_short(context))

  var is_scrap = List.filled(strands.size, false)
  for id in 1..context.size() {
    if context.is_joined(id)
        and labels[id - 1] is some(a)
        and labels[id] is some(b)
        and is_short[a] != is_short[b] {
      is_scrap[if is_short[a] { a } else { b }] = true
    }
  }

  is_scrap
}

// Lists each small strand that lies between two others, if a path goes straight on from the one to
// the other without it. It's what a bend has left between them, and it would look like a fork.
fn slivers(context: Context, labels: [Size?], strands: [Strand]) -> List<Size> {
  proved require are_labels(labels, context.size(), strands.size)
  claim are_under(result, strands.size)

  // A path's stays in one strand count as one here, whatever gaps there are between them.
  var visits = List<Stay>(), straight = Set<(Size, Size)>()
  for stay in stays_in(context, labels) {
    invariant stays.are_within(visits, context.size(), strands.size)

    if edit visits.last() is some(last) and context.share_a_path(last.first, stay.first) {
      if last.strand == stay.strand {
        last.end = max(last.end, stay.end)
        continue
      }

      if stay.first - last.end <= 2
          and context.cosine_between(last.end - 1, stay.first) >= context.closeness.cosine {
        straight.add(pair_of(last, stay))
      }
    }

    visits.push(stay)
  }

  is_small = strands.map(strand => strand.length() < 4.0 * context.radius() + strand.width)
  var found = List<Size>()
  for at in 2..visits.size {
    (before, between, after) = (visits[at - 2], visits[at - 1], visits[at])
    if is_small[between.strand]
        and context.share_a_path(before.first, after.first)
        and straight.has(pair_of(before, after)) {
      found.push(between.strand)
    }
  }

  found
}

fn pair_of(a: Stay, b: Stay) -> (Size, Size) { (min(a.strand, b.strand), max(a.strand, b.strand)) }

// Gives the segments of each short gap to the strands that its path is in just before and after.
// `swept` has the labels from before any scraps were dropped.
fn close_gaps(
  context: Context,
  edit labels: [Size?],
  swept: [Size?],
  is_busy: [Bool],
  strands: [Strand],
) {
  proved require are_labels(labels, context.size(), strands.size), is_busy.size == context.size()
  proved require swept.size == context.size()
  claim are_labels(labels, context.size(), strands.size)

  for (first, end) in gaps(context, labels) {
    before = if context.is_joined(first) { labels[first - 1] } else { none }
    after = if context.is_joined(end) { labels[end] } else { none }

    var length = 0.0, lonely_length = 0.0
    for id in first..end {
      length += context.segments[id].length
      if not is_busy[id] { lonely_length += context.segments[id].length }
    }

    // A longer gap would put pieces too far from any center line, and a path that's really alone
    // for a while should be told that way.
    if length > 6.0 * context.radius() or lonely_length > context.radius() { continue }

    var is_across = false
    for id in first..end {
      nearer_first = if id - first < end - id { [before, after] } else { [after, before] }
      for choice in nearer_first {
        // A wobble would be told as a trip back, so it stays solo. A scrap's turn is a real one.
        if is_across and choice != after and swept[id] is none { continue }
        if choice is some(number) and context.may_join(id, strands[number].axis) {
          labels[id] = number
          if choice == after { is_across = true }
          break
        }
      }
    }
  }
}

// The range of each run of one path's segments that have no label.
fn gaps(context: Context, labels: [Size?]) -> List<(Size, Size)> {
  claim every gap in result { gap.0 < gap.1 <= labels.size }

  var found = List<(Size, Size)>()
  for id, label in labels {
    if label is not none { continue }
    if context.is_joined(id) and labels[id - 1] is none {
      found[found.size - 1].1 = id + 1
    } else {
      found.push((id, id + 1))
    }
  }

  found
}
