// Looks through all the pieces for strands, and proposes one for each piece that's in one.

import ./bundles
import ./network { Labels }
import ./pieces { Piece }
import ./segments { Closeness, Segment, are_labels, are_under }
import ./sweep { Strand }
import ./tidy

// `labels` has a list for each path.
pub data Proposal { strands: List<Strand>, labels: List<Labels> }

pub fn propose(pieces: [List<Piece>], closeness: Closeness, min_paths: Int) -> Proposal {
  proved require min_paths >= 1
  claim network.label_all(result.labels, pieces, result.strands.size)

  var segments = List<Segment>()
  for path, own in pieces {
    invariant segments.size == pieces[..path].sum(earlier => earlier.size)

    for index, piece in own { segments.push(Segment(path, index, piece.start, piece.end)) }
  }

  grouping = bundles.group(segments, closeness, min_paths)
  var strands = grouping.bundles.flat_map(
    bundle => sweep.strands(segments, bundle, closeness.sideways, min_paths)
  )
  strands.retain(strand => path_count(strand, segments) >= min_paths)
  tidy.drop_scraps(edit strands, segments, closeness.sideways)

  var in_order = tidy.labels_of(segments, strands)
  tidy.close_gaps(edit in_order, segments, grouping.is_busy, strands, closeness)

  var labels = List<Labels>(), first = 0
  for path, own in pieces {
    invariant first == pieces[..path].sum(earlier => earlier.size)
    invariant network.label_all(labels, pieces[..path], strands.size)

    labels.push(in_order[first..first + own.size])
    first += own.size
  }

  Proposal { strands, labels }
}

fn path_count(strand: Strand, segments: [Segment]) -> Int {
  proved require are_under(strand.members, segments.size)

  Set.of(strand.members.map(id => segments[id].path)).size
}
