// Counts the trips that paths make from one corridor to another.

import ./journeys { Journey, Leg }
import ./options as choices { Options }
import ./pauses
import ./pieces { Piece }

// The trips from the corridor `first` to the corridor `second`, made directly or across a pause. If
// direction is ignored, it has the trips both ways, and `first` is the lower number.
pub data Link {
  first: Size,
  second: Size,
  // The different paths that make the trip, in increasing order.
  paths: List<Size>,
  trips: Int,
}

// A link's first and second corridors.
type Pair = (Size, Size)

// The links are sorted by their pairs.
pub fn links_of(retold: [Journey], options: Options) -> List<Link> {
  proved require every journey in retold {
    journeys.share_out(journey.legs, journey.pieces, journey.pieces.size)
  }

  var by_pair = Map<Pair, Link>()
  for path, journey in retold {
    add_trips(edit by_pair, path, trips_of(journey.legs, journey.pieces, options))
  }

  by_pair.keys().sorted().map(pair => by_pair[pair])
}

// The pair for each trip that a journey makes.
fn trips_of(legs: [Leg], pieces: [Piece], options: Options) -> List<Pair> {
  proved require journeys.share_out(legs, pieces, pieces.size)

  var trips = List<Pair>()
  for at in 1..legs.size {
    to = legs[at].corridor else continue
    is_after_pause = at >= 2 and pauses.is_pause(legs, pieces, at - 1, choices.slack(options))
    from = legs[if is_after_pause { at - 2 } else { at - 1 }].corridor else continue
    if from == to { continue }
    trips.push(if options.ignore_direction and to < from { (to, from) } else { (from, to) })
  }

  trips
}

// Paths have to be added in increasing order.
fn add_trips(edit by_pair: Map<Pair, Link>, path: Size, trips: [Pair]) {
  for pair in trips {
    edit link =
      by_pair.get_or_insert(pair, Link { first: pair.0, second: pair.1, paths: [], trips: 0 })
    link.trips += 1
    if link.paths.last() != path { link.paths.push(path) }
  }
}
