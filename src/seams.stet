// Cuts back two center lines in a row that run past each other's ends. A line reaches as far as its
// strand's pieces do, and on a curve those stick out into the next strand by half of their length.

import ./context { Context }
import ./ends { End }
import ./plane { Heading, Point }
import ./segments { are_labels }
import ./sweep { Strand }

// The cosine of 45 degrees. Lines that meet at more of an angle make a corner, and share no road.
const straight_cosine = 0.7071

pub fn close(context: Context, edit strands: [Strand], labels: [Size?]) {
  proved require are_labels(labels, context.size(), strands.size)

  var cuts = Map<End, F64>()
  for (a, b) in seams(context, strands, labels) {
    invariant every end, _ in cuts { end.line < strands.size }

    overlap =
      overlap_of(context, strands[a.line], a.is_last, strands[b.line], b.is_last) else continue
    for end in [a, b] {
      // The limits keep the line near all of its pieces, and leave it a middle.
      strand = strands[end.line]
      most = min(context.radius() + strand.max_width / 2.0, strand.length() / 3.0)
      cuts[end] = max(cuts.get(end) else 0.0, min(overlap / 2.0, most))
    }
  }

  for end, length in cuts {
    edit strand = strands[end.line]
    line = shortened(line_toward(strand, end.is_last), length)
    strand.center_line = if end.is_last { line } else { line.reversed() }
  }
}

// Each pair of ends that `min_paths` different paths go straight between.
fn seams(context: Context, strands: [Strand], labels: [Size?]) -> List<(End, End)> {
  proved require are_labels(labels, context.size(), strands.size)
  claim every (a, b) in result { a.line < strands.size and b.line < strands.size }

  var paths = Map<(End, End), List<Size>>()
  for id in 1..context.size() {
    if context.is_joined(id)
        and labels[id - 1] is some(a)
        and labels[id] is some(b)
        and a != b
        and context.cosine_between(id - 1, id) >= straight_cosine {
      out = End { line: a, is_last: context.segments[id - 1].heading.dot(strands[a].axis) > 0.0 }
      into = End { line: b, is_last: context.segments[id].heading.dot(strands[b].axis) < 0.0 }
      edit own = paths.get_or_insert(if a < b { (out, into) } else { (into, out) }, [])
      if own.last() != context.segments[id].path { own.push(context.segments[id].path) }
    }
  }

  paths.filter_map((pair, own) => if own.size >= context.min_paths { pair } else { none })
}

// How far an end of one line is past an end of the other, if they're on the same road.
fn overlap_of(context: Context, a: Strand, a_is_last: Bool, b: Strand, b_is_last: Bool) -> F64? {
  (a_tip, a_way) = try tip_of(context, line_toward(a, a_is_last))
  (b_tip, b_way) = try tip_of(context, line_toward(b, b_is_last))

  // Strands that have the same axis were swept together, so they share no slice.
  if a.axis == b.axis or a_way.dot(b_way) > -straight_cosine { return none }

  way = plane.heading(b_way, a_way)
  (overlap, aside) = (way.dot(a_tip - b_tip), way.cross(a_tip - b_tip).abs())
  reach = context.radius() + (a.width + b.width) / 2.0
  if 0.0 < overlap <= 4.0 * reach and aside <= reach { overlap } else { none }
}

// The strand's center line, running toward one of its ends.
fn line_toward(strand: Strand, is_last: Bool) -> List<Point> {
  if is_last { strand.center_line } else { strand.center_line.reversed() }
}

// The line's last point, and the way that it heads over the last two radii.
fn tip_of(context: Context, line: [Point]) -> (Point, Heading)? {
  tip = try line.last()
  (tip, plane.heading(try shortened(line, 2.0 * context.radius()).last(), tip))
}

// The line without its last `length`.
fn shortened(line: [Point], length: F64) -> List<Point> {
  var left = length
  for at in reverse 1..line.size {
    step = plane.distance(line[at - 1], line[at])
    if step > left {
      return line[..at] + [line[at].mix(line[at - 1], left / step)]
    }

    left -= step
  }

  copy line.first_items(1)
}
