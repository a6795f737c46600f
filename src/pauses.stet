// Tells a pause, such as a rest beside a trail, from a solo stretch that goes somewhere.

import ./journeys { Leg }
import ./pieces { Piece }
import ./plane

// Whether leg `at` of a journey is solo and never gets farther than `slack` from where it starts.
// A journey's only leg is no pause, since it has nothing to be a pause in.
pub fn is_pause(legs: [Leg], pieces: [Piece], at: Size, slack: F64) -> Bool {
  proved require at < legs.size, journeys.share_out(legs, pieces, pieces.size)

  leg = legs[at]
  if leg.corridor is not none or legs.size == 1 { return false }
  start = pieces[leg.first_piece].start
  pieces[leg.first_piece..leg.end_piece].all(piece => plane.distance(start, piece.end) <= slack)
}
