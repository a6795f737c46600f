// Counts the trips that paths make from one corridor to another.

import ./journeys { Journey, Leg }
import ./options { Options }
import ./pauses
import ./pieces { Piece }

part proofs/links

// The trips from the corridor `first` to the corridor `second`, made directly or across a pause. If
// direction is ignored, it has the trips both ways, and `first` is the lower number.
pub data Link {
  first: Size,
  second: Size,
  // The different paths that make the trip, in increasing order.
  paths: List<Size>,
  trips: Int,
}

// A link's first and second corridors.
type Pair = (Size, Size)

// Whether there's one link for each pair that has a trip, in order, and each has just its trips.
pub spec fn count_exactly(links: [Link], retold: [Journey], options: Options) -> Bool {
  opaque
  (every i in 1..links.size {
    links[i - 1].first < links[i].first
      or (links[i - 1].first == links[i].first and links[i - 1].second < links[i].second)
  })
    and (every link in links { is_exact(link, retold, options) })
    and every journey in retold {
      every pair: Pair {
        if trips_in(journey.legs, journey.pieces, pair, options) > 0 {
          any link in links { (link.first, link.second) == pair }
        }
      }
    }
}

spec fn is_exact(link: Link, retold: [Journey], options: Options) -> Bool {
  pair = (link.first, link.second)
  link.trips == all_trips(retold, pair, options)
    and link.paths.size > 0
    and (every i in 1..link.paths.size { link.paths[i - 1] < link.paths[i] })
    and (every path in link.paths { path < retold.size })
    and every path, journey in retold {
      link.paths.has(path) == (trips_in(journey.legs, journey.pieces, pair, options) > 0)
    }
}

spec fn all_trips(retold: [Journey], pair: Pair, options: Options) -> Int {
  retold.sum(journey => trips_in(journey.legs, journey.pieces, pair, options))
}

// How many of a journey's trips belong to the pair's link.
spec fn trips_in(legs: [Leg], pieces: [Piece], pair: Pair, options: Options) -> Int {
  range_list(0, legs.size).count(at => ends_trip(legs, pieces, at, pair, options))
}

spec fn ends_trip(legs: [Leg], pieces: [Piece], at: Int, pair: Pair, options: Options) -> Bool {
  (first, second) = pair
  goes_forth = arrives(legs, pieces, at, first, second, options)
  goes_back = arrives(legs, pieces, at, second, first, options)
  if options.ignore_direction {
    first < second and (goes_forth or goes_back)
  } else {
    first != second and goes_forth
  }
}

// Whether leg `at` is in the corridor `to`, and comes from `from` directly or across a pause.
spec fn arrives(
  legs: [Leg],
  pieces: [Piece],
  at: Int,
  from: Size,
  to: Size,
  options: Options,
) -> Bool {
  is_in(legs, at, to)
    and (is_in(legs, at - 1, from)
      or (is_in(legs, at - 2, from) and pauses.pauses_at(legs, pieces, at - 1, options)))
}

spec fn is_in(legs: [Leg], at: Int, corridor: Size) -> Bool {
  0 <= at < legs.size and legs[at].corridor == corridor
}

pub spec fn are_among(links: [Link], count: Int) -> Bool {
  every link in links { link.first < count and link.second < count }
}

// The links are sorted by their pairs.
pub fn links_of(retold: [Journey], options: Options) -> List<Link> {
  proved require every journey in retold {
    journeys.share_out(journey.legs, journey.pieces, journey.pieces.size)
  }

  claim count_exactly(result, retold, options)

  var by_pair = Map<Pair, Link>()
  for path, journey in retold {
    invariant every pair, link in by_pair {
      (link.first, link.second) == pair and is_exact(link, retold[..path], options)
    }

    invariant every pair: Pair {
      by_pair.has(pair) or all_trips(retold[..path], pair, options) == 0
    }

    invariant every pair: Pair {
      by_pair.has(pair) or every earlier in retold[..path] {
        trips_in(earlier.legs, earlier.pieces, pair, options) == 0
      }
    }

    add_trips(edit by_pair, path, trips_of(journey.legs, journey.pieces, options))
  }

  by_pair.keys().sorted().map(pair => by_pair[pair])
}

// The pair for each trip that a journey makes.
fn trips_of(legs: [Leg], pieces: [Piece], options: Options) -> List<Pair> {
  proved require journeys.share_out(legs, pieces, pieces.size)
  claim every pair: Pair {
    result.count_of(pair) == trips_in(legs, pieces, pair, options)
  }

  var trips = List<Pair>()
  for at in 0..legs.size {
    invariant every pair: Pair {
      trips.count_of(pair)
        == range_list(0, at).count(k => ends_trip(legs, pieces, k, pair, options))
    }

    if trip_into(legs, pieces, at, options) is some(pair) { trips.push(pair) }
  }

  trips
}

// The pair for the trip that ends in leg `at`, if one does.
fn trip_into(legs: [Leg], pieces: [Piece], at: Size, options: Options) -> Pair? {
  proved require at < legs.size, journeys.share_out(legs, pieces, pieces.size)
  claim every pair: Pair {
    (result == pair) == ends_trip(legs, pieces, at, pair, options)
  }

  if at == 0 { return none }
  to = try legs[at].corridor
  is_after_pause = at >= 2 and pauses.is_pause(legs, pieces, at - 1, options)
  from = try legs[if is_after_pause { at - 2 } else { at - 1 }].corridor
  if from == to { return none }
  if options.ignore_direction and to < from { (to, from) } else { (from, to) }
}

// Paths have to be added in increasing order.
fn add_trips(edit by_pair: Map<Pair, Link>, path: Size, trips: [Pair]) {
  proved require every _, link in by_pair {
    every earlier in link.paths { earlier < path }
  }

  claim every pair: Pair {
    has_added(by_pair, old by_pair, pair, path, trips.count_of(pair))
  }

  for at, pair in trips {
    invariant every other: Pair {
      has_added(by_pair, old by_pair, other, path, trips[..at].count_of(other))
    }

    edit link =
      by_pair.get_or_insert(pair, Link { first: pair.0, second: pair.1, paths: [], trips: 0 })
    link.trips += 1
    if link.paths.last() != path { link.paths.push(path) }
  }
}

// Whether the pair's link has gained `count` trips by `path`, and nothing else.
spec fn has_added(
  after: Map<Pair, Link>,
  before: Map<Pair, Link>,
  pair: Pair,
  path: Size,
  count: Int,
) -> Bool {
  if count == 0 { return identical(after.get(pair), before.get(pair)) }
  link = after.get(pair) else return false
  if before.get(pair) is some(was) {
    link.first == was.first
      and link.second == was.second
      and link.trips == was.trips + count
      and link.paths == was.paths + [path]
  } else {
    (link.first, link.second) == pair and link.trips == count and link.paths == [path]
  }
}
