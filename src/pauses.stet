// Tells a pause, such as a rest beside a trail, from a solo stretch that goes somewhere.

import ./journeys { Leg }
import ./options as choices { Options }
import ./pieces { Piece }
import ./plane
import ./ruler

// What a pause is, for claims.
pub spec fn pauses_at(legs: [Leg], pieces: [Piece], at: Int, options: Options) -> Bool {
  0 <= at < legs.size
    and legs.size > 1
    and legs[at].corridor is none
    and stays_within(legs[at], pieces, options.slack else (4.0 * options.radius))
}

spec fn stays_within(leg: Leg, pieces: [Piece], limit: F64) -> Bool {
  opaque
  leg.end_piece <= pieces.size and every i in leg.first_piece..leg.end_piece {
    ruler.length(pieces[leg.first_piece].start, pieces[i].end) <= limit
  }
}

// Whether leg `at` of a journey is solo and never gets farther than the slack from where it starts.
// A journey's only leg is no pause, since it has nothing to be a pause in.
pub fn is_pause(legs: [Leg], pieces: [Piece], at: Size, options: Options) -> Bool {
  proved require at < legs.size, journeys.share_out(legs, pieces, pieces.size)
  claim result == pauses_at(legs, pieces, at, options)

  leg = legs[at]
  if leg.corridor is not none or legs.size == 1 { return false }
  (start, slack) = (pieces[leg.first_piece].start, choices.slack(options))
  pieces[leg.first_piece..leg.end_piece].all(piece => plane.distance(start, piece.end) <= slack)
}
