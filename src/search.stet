// Looks through all the pieces for strands, and proposes one for each piece that's in one.

import ./bundles
import ./network { Labels }
import ./pieces { Piece }
import ./segments { Closeness, Segment }
import ./sweep { Strand }

// The strands that have the most paths come first. `labels` has a list for each path.
pub data Proposal { strands: List<Strand>, labels: List<Labels> }

pub fn propose(pieces: [List<Piece>], closeness: Closeness, min_paths: Size) -> Proposal {
  var segments = List<Segment>()
  for path, own in pieces {
    for index, piece in own { segments.push(Segment(path, index, piece.start, piece.end)) }
  }

  grouping = bundles.group(segments, closeness, min_paths)
  var strands = grouping.bundles.flat_map(
    bundle => sweep.strands(segments, bundle, closeness.sideways, min_paths)
  )
  strands.sort_by_int(strand => -Set.of(strand.members.map(id => segments[id].path)).size)

  var labels: List<Labels> = pieces.map(own => List<Size?>.filled(own.size, none))
  for number, strand in strands {
    for id in strand.members { labels[segments[id].path][segments[id].index] = number }
  }

  Proposal { strands, labels }
}
