// Looks through all the pieces for strands, and proposes one for each piece that's in one.

import ./bundles
import ./network { Labels }
import ./pieces { Piece }
import ./segments { Closeness, Segment }
import ./sweep { Strand }
import ./tidy

// `labels` has a list for each path.
pub data Proposal { strands: List<Strand>, labels: List<Labels> }

pub fn propose(pieces: [List<Piece>], closeness: Closeness, min_paths: Int) -> Proposal {
  proved require min_paths >= 1

  var segments = List<Segment>()
  for path, own in pieces {
    for index, piece in own { segments.push(Segment(path, index, piece.start, piece.end)) }
  }

  grouping = bundles.group(segments, closeness, min_paths)
  var strands = grouping.bundles.flat_map(
    bundle => sweep.strands(segments, bundle, closeness.sideways, min_paths)
  )
  strands.retain(strand => path_count(strand, segments) >= min_paths)
  tidy.drop_scraps(edit strands, segments, closeness.sideways)

  var in_order = tidy.labels_of(segments, strands)
  tidy.close_gaps(edit in_order, segments, grouping.is_busy, strands, closeness)

  var labels = List.filled(pieces.size, List<Size?>())
  for id, label in in_order { labels[segments[id].path].push(label) }
  Proposal { strands, labels }
}

fn path_count(strand: Strand, segments: [Segment]) -> Int {
  Set.of(strand.members.map(id => segments[id].path)).size
}
