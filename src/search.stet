// Looks through all the pieces for strands, and proposes one for each piece that's in one.

import ./bundles
import ./context { Context }
import ./network { Labels }
import ./overlaps
import ./pieces { Piece }
import ./seams
import ./segments { Closeness }
import ./sweep { Strand }
import ./tidy
import ./wobbles

// `labels` has a list for each path.
pub data Proposal { strands: List<Strand>, labels: List<Labels> }

pub fn propose(pieces: [List<Piece>], closeness: Closeness, min_paths: Int) -> Proposal {
  proved require min_paths >= 1
  claim network.label_all(result.labels, pieces, result.strands.size)

  context = Context(pieces, closeness, min_paths)
  grouping = bundles.group(context)
  swept = overlaps.strands(context, grouping.bundles)
  var strands = wobbles.take_out(context, swept)
  in_order = tidy.label(context, grouping.is_busy, strands)
  seams.close(context, edit strands, in_order)

  var labels = List<Labels>(), first = 0
  for path, own in pieces {
    invariant first == pieces[..path].sum(earlier => earlier.size)
    invariant network.label_all(labels, pieces[..path], strands.size)

    labels.push(in_order[first..first + own.size])
    first += own.size
  }

  Proposal { strands, labels }
}
