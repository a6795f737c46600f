// Tidies the places where corridors meet. Paths don't all turn or part at the same spot, so a bend
// or a fork leaves scraps of corridor, and short gaps in journeys that never left the crowd.

import ./segments { Closeness, Segment, are_labels, are_under, is_joined, path_count }
import ./stays { Stay, stays_in }
import ./sweep { Strand }

// Returns the number of the strand that each segment is in. Here and below, the segments are listed
// path by path, and in order within each.
pub fn label(
  segments: [Segment],
  is_busy: [Bool],
  strands: [Strand],
  closeness: Closeness,
  min_paths: Int,
) -> List<Size?> {
  proved require sweep.are_of(strands, segments.size), is_busy.size == segments.size
  claim are_labels(result, segments.size, strands.size)

  swept = sweep.labels_of(segments, strands)
  var is_scrap = scraps(swept, segments, strands, closeness.sideways)
  for number in slivers(swept, segments, strands, closeness) { is_scrap[number] = true }
  loop {
    var labels = swept.map(number => if is_scrap[try number] { none } else { number })
    close_gaps(edit labels, swept, segments, is_busy, strands, closeness)

    // A scrap is needed after all, if without it enough paths to make a corridor are left solo.
    var is_settled = true
    for number, strand in strands {
      if is_scrap[number]
          and path_count(strand.members.filter(id => labels[id] is none), segments) >= min_paths {
        (is_scrap[number], is_settled) = (false, false)
      }
    }

    if is_settled { return labels }
  }
}

// Marks each short strand, if a path goes straight between it and one that isn't short. A short
// strand that stands alone is a real finding.
fn scraps(labels: [Size?], segments: [Segment], strands: [Strand], radius: F64) -> List<Bool> {
  proved require are_labels(labels, segments.size, strands.size)
  claim result.size == strands.size

  is_short = strands.map(strand => strand.is_short(radius))

  var is_scrap = List.filled(strands.size, false)
  for id in 1..segments.size {
    if is_joined(segments, id)
        and labels[id - 1] is some(a)
        and labels[id] is some(b)
        and is_short[a] != is_short[b] {
      is_scrap[if is_short[a] { a } else { b }] = true
    }
  }

  is_scrap
}

// Lists each small strand that lies between two others, if a path goes straight on from the one to
// the other without it. It's what a bend has left between them, and it would look like a fork.
fn slivers(
  labels: [Size?],
  segments: [Segment],
  strands: [Strand],
  closeness: Closeness,
) -> List<Size> {
  proved require are_labels(labels, segments.size, strands.size)
  claim are_under(result, strands.size)

  // A path's stays in one strand count as one here, whatever gaps there are between them.
  var visits = List<Stay>(), straight = Set<(Size, Size)>()
  for stay in stays_in(segments, labels) {
    if edit visits.last() is some(last) and segments[last.first].path == segments[stay.first].path {
      if last.strand == stay.strand {
        last.end = max(last.end, stay.end)
        continue
      }

      if stay.first - last.end <= 2
          and segments[last.end - 1].heading.dot(segments[stay.first].heading) >= closeness.cosine {
        straight.add(pair_of(last, stay))
      }
    }

    visits.push(stay)
  }

  is_small = strands.map(strand => strand.length() < 4.0 * closeness.sideways + strand.width)
  var found = List<Size>()
  for at in 2..visits.size {
    (before, between, after) = (visits[at - 2], visits[at - 1], visits[at])
    if is_small[between.strand]
        and segments[before.first].path == segments[after.first].path
        and straight.has(pair_of(before, after)) {
      found.push(between.strand)
    }
  }

  found
}

fn pair_of(a: Stay, b: Stay) -> (Size, Size) { (min(a.strand, b.strand), max(a.strand, b.strand)) }

// Gives the segments of each short gap to the strands that its path is in just before and after.
// `swept` has the labels from before any scraps were dropped.
fn close_gaps(
  edit labels: [Size?],
  swept: [Size?],
  segments: [Segment],
  is_busy: [Bool],
  strands: [Strand],
  closeness: Closeness,
) {
  proved require are_labels(labels, segments.size, strands.size), is_busy.size == segments.size
  proved require swept.size == segments.size
  claim are_labels(labels, segments.size, strands.size)

  for (first, end) in gaps(labels, segments) {
    before = if is_joined(segments, first) { labels[first - 1] } else { none }
    after = if is_joined(segments, end) { labels[end] } else { none }

    var length = 0.0, lonely_length = 0.0
    for id in first..end {
      length += segments[id].length
      if not is_busy[id] { lonely_length += segments[id].length }
    }

    // A longer gap would put pieces too far from any center line, and a path that's really alone
    // for a while should be told that way.
    if length > 6.0 * closeness.sideways or lonely_length > closeness.sideways { continue }

    var is_across = false
    for id in first..end {
      nearer_first = if id - first < end - id { [before, after] } else { [after, before] }
      for choice in nearer_first {
        // A wobble would be told as a trip back, so it stays solo. A scrap's turn is a real one.
        if is_across and choice != after and swept[id] is none { continue }
        if choice is some(number) and closeness.may_join(segments[id], strands[number].axis) {
          labels[id] = number
          if choice == after { is_across = true }
          break
        }
      }
    }
  }
}

// The range of each run of one path's segments that have no label.
fn gaps(labels: [Size?], segments: [Segment]) -> List<(Size, Size)> {
  claim every gap in result { gap.0 < gap.1 <= labels.size }

  var found = List<(Size, Size)>()
  for id, label in labels {
    if label is not none { continue }
    if is_joined(segments, id) and labels[id - 1] is none {
      found[found.size - 1].1 = id + 1
    } else {
      found.push((id, id + 1))
    }
  }

  found
}
