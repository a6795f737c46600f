// Tidies the places where corridors meet. Paths don't all turn or part at the same spot, so a bend
// or a fork leaves scraps of corridor, and short gaps in journeys that never left the crowd.

import ./segments { Closeness, Segment, are_labels, is_joined, path_count }
import ./sweep { Strand }

// Returns the number of the strand that each segment is in. Here and below, the segments are listed
// path by path, and in order within each.
pub fn label(
  segments: [Segment],
  is_busy: [Bool],
  strands: [Strand],
  closeness: Closeness,
  min_paths: Int,
) -> List<Size?> {
  proved require sweep.are_of(strands, segments.size), is_busy.size == segments.size
  claim are_labels(result, segments.size, strands.size)

  swept = sweep.labels_of(segments, strands)
  var is_scrap = scraps(swept, segments, strands, closeness.sideways)
  loop {
    var labels = swept.map(number => if is_scrap[try number] { none } else { number })
    close_gaps(edit labels, segments, is_busy, strands, closeness)

    // A scrap is needed after all, if without it enough paths to make a corridor are left solo.
    var is_settled = true
    for number, strand in strands {
      if is_scrap[number]
          and path_count(strand.members.filter(id => labels[id] is none), segments) >= min_paths {
        (is_scrap[number], is_settled) = (false, false)
      }
    }

    if is_settled { return labels }
  }
}

// Marks each short strand, if a path goes straight between it and one that isn't short. A short
// strand that stands alone is a real finding.
fn scraps(labels: [Size?], segments: [Segment], strands: [Strand], radius: F64) -> List<Bool> {
  proved require are_labels(labels, segments.size, strands.size)
  claim result.size == strands.size

  is_short = strands.map(strand => strand.is_short(radius))

  var is_scrap = List.filled(strands.size, false)
  for id in 1..segments.size {
    if is_joined(segments, id)
        and labels[id - 1] is some(a)
        and labels[id] is some(b)
        and is_short[a] != is_short[b] {
      is_scrap[if is_short[a] { a } else { b }] = true
    }
  }

  is_scrap
}

// Gives the segments of each short gap to the strands that its path is in just before and after.
fn close_gaps(
  edit labels: [Size?],
  segments: [Segment],
  is_busy: [Bool],
  strands: [Strand],
  closeness: Closeness,
) {
  proved require are_labels(labels, segments.size, strands.size), is_busy.size == segments.size
  claim are_labels(labels, segments.size, strands.size)

  for (first, end) in gaps(labels, segments) {
    before = if is_joined(segments, first) { labels[first - 1] } else { none }
    after = if is_joined(segments, end) { labels[end] } else { none }

    var length = 0.0, lonely_length = 0.0
    for id in first..end {
      length += segments[id].length
      if not is_busy[id] { lonely_length += segments[id].length }
    }

    // A longer gap would put pieces too far from any center line, and a path that's really alone
    // for a while should be told that way.
    if length > 6.0 * closeness.sideways or lonely_length > closeness.sideways { continue }

    for id in first..end {
      nearer_first = if id - first < end - id { [before, after] } else { [after, before] }
      for choice in nearer_first {
        if choice is some(number) and closeness.may_join(segments[id], strands[number].axis) {
          labels[id] = number
          break
        }
      }
    }
  }
}

// The range of each run of one path's segments that have no label.
fn gaps(labels: [Size?], segments: [Segment]) -> List<(Size, Size)> {
  claim every gap in result { gap.0 < gap.1 <= labels.size }

  var found = List<(Size, Size)>()
  for id, label in labels {
    if label is not none { continue }
    if is_joined(segments, id) and labels[id - 1] is none {
      found[found.size - 1].1 = id + 1
    } else {
      found.push((id, id + 1))
    }
  }

  found
}
