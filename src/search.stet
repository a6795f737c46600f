// Looks through all the pieces for strands, and proposes one for each piece that's in one.

import ./bundles
import ./context { Context }
import ./network { Labels }
import ./overlaps
import ./pieces { Piece }
import ./seams
import ./segments { Closeness, are_labels }
import ./sweep { Strand }
import ./tidy
import ./wobbles

// `labels` has a list for each path.
pub data Proposal { strands: List<Strand>, labels: List<Labels> }

pub fn propose(pieces: [List<Piece>], closeness: Closeness, min_paths: Int) -> Proposal {
  proved require min_paths >= 1
  claim network.label_all(result.labels, pieces, result.strands.size)

  context = Context(pieces, closeness, min_paths)

  // The main steps: gather the segments into bundles, and sweep along each to find its strands.
  grouping = bundles.group(context)
  swept = sweep.strands_of_all(context, grouping.bundles)

  // The rest mends what bends and noise do to those strands. A stage that can leave a segment solo
  // has to spare convoys, as src/convoys.stet explains.
  resolved = overlaps.resolve(context, grouping.bundles, swept)
  var strands = wobbles.take_out(context, resolved)
  labels = tidy.label(context, grouping.is_busy, strands)
  seams.close(context, edit strands, labels)

  Proposal { labels: by_path(labels, pieces, proof_only(strands.size)), strands }
}

// Cuts the segments' labels into a list for each path. `count` is the number of strands.
fn by_path(labels: [Size?], pieces: [List<Piece>], count: ProofOnly<Int>) -> List<Labels> {
  proved require are_labels(labels, pieces.sum(own => own.size), count)
  claim network.label_all(result, pieces, count)

  var lists = List<Labels>(), first = 0
  for own in pieces {
    lists.push(labels[first..first + own.size])
    first += own.size
  }

  lists
}
