// Looks through all the pieces for strands, and proposes one for each piece that's in one.

import ./bundles
import ./network { Labels }
import ./overlaps
import ./pieces { Piece }
import ./seams
import ./segments { Closeness, Segment }
import ./sweep { Strand }
import ./tidy
import ./wobbles

// `labels` has a list for each path.
pub data Proposal { strands: List<Strand>, labels: List<Labels> }

pub fn propose(pieces: [List<Piece>], closeness: Closeness, min_paths: Int) -> Proposal {
  proved require min_paths >= 1
  claim network.label_all(result.labels, pieces, result.strands.size)

  var segments = List<Segment>()
  for path, own in pieces {
    invariant segments.size == pieces[..path].sum(earlier => earlier.size)

    for piece in own { segments.push(Segment(path, piece.start, piece.end)) }
  }

  grouping = bundles.group(segments, closeness, min_paths)
  swept = overlaps.strands(segments, grouping.bundles, closeness, min_paths)
  var strands = wobbles.take_out(segments, swept, closeness, min_paths)
  in_order = tidy.label(segments, grouping.is_busy, strands, closeness, min_paths)
  seams.close(edit strands, in_order, segments, closeness.sideways, min_paths)

  var labels = List<Labels>(), first = 0
  for path, own in pieces {
    invariant first == pieces[..path].sum(earlier => earlier.size)
    invariant network.label_all(labels, pieces[..path], strands.size)

    labels.push(in_order[first..first + own.size])
    first += own.size
  }

  Proposal { strands, labels }
}
