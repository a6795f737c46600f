// Retells the segments' labels as the stays that each path makes in one strand after another.

import ./context { Context }
import ./segments { are_labels }

// The segments `first..end`, which follow each other on one path and are all in one strand.
pub data Stay { strand: Size, first: Size, end: Size }

// Whether the stays name only the first `count` segments, and the first `strands` strands.
pub spec fn are_within(stays: [Stay], count: Int, strands: Int) -> Bool {
  every stay in stays { stay.strand < strands and stay.first < stay.end <= count }
}

pub fn stays_in(context: Context, labels: [Size?]) -> List<Stay> {
  claim every strands: Int {
    if are_labels(labels, context.size(), strands) { are_within(result, context.size(), strands) }
  }

  var stays = List<Stay>()
  for id, label in labels {
    strand = label else continue
    if edit stays.last() is some(stay) and context.is_joined(id) and labels[id - 1] == label {
      stay.end = id + 1
    } else {
      stays.push(Stay { strand, first: id, end: id + 1 })
    }
  }

  stays
}
