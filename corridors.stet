// Finds the corridors that many paths share, and retells each path in terms of them.
//
//     found = corridors.find(paths, Options { radius: 10.0, min_paths: 3 })
//     for journey in found.journeys { Console.print("{journey}") }  // solo, corridor 0, solo

pub module

must only panic explicitly

import ./src/journeys
import ./src/links
import ./src/network
import ./src/options as choices
import ./src/pieces as cutting
import ./src/plane
import ./src/routes
import ./src/ruler
import ./src/search
import ./src/short_routes
import ./src/stages

// A point on a plane, with fields `x` and `y`. It's a `vectors.Vec2<F64>`.
pub type Point = plane.Point
pub type Options = choices.Options
pub type Problem = choices.Problem
pub type Location = choices.Location
pub type Corridor = network.Corridor
pub type Link = links.Link
pub type Route = routes.Route
pub type Section = routes.Section
pub type Journey = journeys.Journey
pub type Stage = journeys.Stage
pub type Leg = journeys.Leg
pub type Piece = cutting.Piece

pub data Findings {
  // Those that have the most paths come first.
  corridors: List<Corridor>,
  // Sorted by their first corridors, and then by their second.
  links: List<Link>,
  // In the order of their lowest-numbered corridors.
  routes: List<Route>,
  // There's one for each path, in their order.
  journeys: List<Journey>,
}

// Each path lists its points in the order that they were visited.
pub fn find(paths: [List<Point>], options: Options) -> Findings fails Problem {
  claim if is_measurable(paths, options) { succeeds or fails :too_many_pieces(_) } else { fails }
  claim if succeeds { result.journeys.size == paths.size }
  claim if succeeds { network.are_busiest_first(result.corridors) }
  claim if succeeds {
    every i, path in paths { covers(result.journeys[i], path) }
  }

  claim if succeeds {
    every i, path in paths { are_faithful(result.journeys[i].pieces, path, options) }
  }

  claim if succeeds {
    every number, corridor in result.corridors {
      corridor.paths.size >= options.min_paths
        and lists_its_users(corridor, number, result.journeys)
    }
  }

  claim if succeeds {
    every journey in result.journeys {
      every leg in journey.legs {
        keeps_direction(leg, journey.pieces, result.corridors, options)
      }
    }
  }

  claim if succeeds {
    every journey in result.journeys {
      every leg in journey.legs {
        stays_near(leg, journey.pieces, result.corridors, options.radius)
      }
    }
  }

  // Wherever they are in a corridor, no two moves are opposite, or within 59 degrees of it.
  claim if succeeds {
    every one in result.journeys {
      every other in result.journeys {
        every a in one.legs {
          every b in other.legs { never_oppose(a, one.pieces, b, other.pieces) }
        }
      }
    }
  } by {
    one_corridor_means_unopposed(a, one.pieces, b, other.pieces, result.corridors, options)
  }

  claim if succeeds { links.count_exactly(result.links, result.journeys, options) }
  claim if succeeds { routes.share_out(result.routes, result.corridors.size) }
  claim if succeeds {
    every route in result.routes { routes.is_traveled(route, result.links, options) }
  }

  claim if succeeds {
    every journey in result.journeys { stages.retell(journey, result.routes, options) }
  }

  // These two are what `long_routes_stay` rests on.
  claim if succeeds { cut_all(paths, unlimited(options)) returns _ }
  claim if succeeds and cut_all(paths, unlimited(options)) returns cut {
    all = network_of(cut, unlimited(options))
    chains = routes_in(all, cut, unlimited(options))
    short_routes.keep_the_long(result.corridors, all.corridors, chains, options.min_length)
      and if identical(options, unlimited(options)) {
        identical(result.corridors, all.corridors) and identical(result.routes, chains)
      }
  }

  choices.check(options, paths)
  pieces = cut_all(paths, unlimited(options))
  var found = network_of(pieces, unlimited(options))
  if options.min_length > 0.0 and not found.corridors.is_empty() {
    found = without_short_routes(found, pieces, paths, options)
  }

  proof network.used_means_drawn(found, pieces, options)

  var retold = journeys_of(pieces, found, options)
  linked = links.links_of(retold, options)
  proof links.name_only_corridors(linked, retold, found.corridors.size, options)
  chained = routes.routes_of(found.corridors, linked, options)

  // The links were counted before the journeys had stages, and still hold for them after.
  spec without_stages = retold
  stages.add_to(edit retold, chained, found.corridors.size, options)
  proof links.stages_change_nothing(linked, without_stages, retold, options)

  Findings { corridors: found.corridors, links: linked, routes: chained, journeys: retold }
}

// Compared with a call without `min_length`, no route that's long enough loses a corridor, and no
// corridor is new or changed.
pub proof fn long_routes_stay(paths: [List<Point>], options: Options) {
  claim if find(paths, unlimited(options)) returns all and find(paths, options) returns found {
    short_routes.keep_the_long(found.corridors, all.corridors, all.routes, options.min_length)
  }
}

// Corridors are found, and routes are judged, with these options, so `min_length` can't sway that.
fn unlimited(options: Options) -> Options { Options { ..options, min_length: 0.0 } }

fn network_of(pieces: [List<Piece>], options: Options) -> network.Network {
  proved require options.min_paths >= 2
  claim network.is_sound(result, pieces, options)

  proposal = search.propose(pieces, choices.closeness(options), options.min_paths)
  network.admit(pieces, proposal.labels, proposal.strands, options)
}

// The routes that all the corridors make.
fn routes_in(found: network.Network, pieces: [List<Piece>], options: Options) -> List<Route> {
  proved require network.is_sound(found, pieces, options), options.min_paths >= 2
  claim routes.share_out(result, found.corridors.size)

  proof network.used_means_drawn(found, pieces, options)
  retold = journeys_of(pieces, found, options)
  linked = links.links_of(retold, options)
  proof links.name_only_corridors(linked, retold, found.corridors.size, options)
  routes.routes_of(found.corridors, linked, options)
}

// Routes are judged once. Those that the remaining corridors make aren't judged again.
fn without_short_routes(
  found: network.Network,
  pieces: [List<Piece>],
  paths: [List<Point>],
  options: Options,
) -> network.Network {
  proved require network.is_sound(found, pieces, options),
    pieces.size == paths.size,
    options.min_paths >= 2
  claim network.is_sound(result, pieces, options)
  claim short_routes.keep_the_long(
    result.corridors,
    found.corridors,
    routes_in(found, pieces, unlimited(options)),
    options.min_length,
  )

  chained = routes_in(found, pieces, unlimited(options))
  chosen = short_routes.survivors(found.corridors, chained, paths, options)
  kept = network.keep_only(found, chosen)
  proof network.part_is_sound(kept, found, chosen, pieces, options)
  kept
}

// The journeys have no stages yet, since those depend on where all of them go.
fn journeys_of(
  take pieces: List<List<Piece>>,
  found: network.Network,
  options: Options,
) -> List<Journey> {
  proved require found.labels.size == pieces.size
  proved require every path, own in pieces {
    network.belong(own, found.labels[path], found.corridors, options)
  }

  claim result.size == (old pieces).size
  claim every path, journey in result {
    identical(journey.pieces, (old pieces)[path])
      and follows(journey.legs, journey.pieces, found.labels[path], found.corridors, options)
  }

  var retold = List<Journey>()
  for path, own in take pieces {
    invariant retold.size == path and every earlier, journey in retold {
      identical(journey.pieces, (old pieces)[earlier])
        and follows(journey.legs, journey.pieces, found.labels[earlier], found.corridors, options)
    }

    legs = journeys.legs_of(own, found.labels[path], found.corridors)
    retold.push(Journey { pieces: own, legs, stages: [] })
  }

  retold
}

// Whether the legs follow the pieces' labels, and keep to the corridors that those name.
spec fn follows(
  legs: [Leg],
  pieces: [Piece],
  labels: [Size?],
  corridors: [Corridor],
  options: Options,
) -> Bool {
  journeys.are_sound(legs, pieces, corridors.size)
    and journeys.are_distinct(legs)
    and journeys.are_measured(legs, pieces)
    and (every number in 0..corridors.size {
      journeys.visits(legs, number) == network.has_label(labels, number)
    })
    and (every leg in legs { keeps_direction(leg, pieces, corridors, options) })
    and every leg in legs { stays_near(leg, pieces, corridors, options.radius) }
}

fn cut_all(paths: [List<Point>], options: Options) -> List<List<Piece>> fails Problem {
  claim succeeds or fails :too_many_pieces(_)
  claim if succeeds {
    result.size == paths.size
      and every i, path in paths { cutting.lead_to(result[i], path, path.size - 1) }
  }

  claim if succeeds {
    every i, path in paths { are_faithful(result[i], path, options) }
  }

  var pieces = List<List<Piece>>(), room = options.max_pieces
  for number, path in paths {
    own = cutting.cut(path, choices.turn_tolerance(options), choices.longest_piece(options), room)
      else fail :too_many_pieces(number)
    room -= own.size
    pieces.push(own)
  }

  pieces
}

// The limits on input that README.md gives.
spec fn is_measurable(paths: [List<Point>], options: Options) -> Bool {
  1e-100 <= options.radius <= 1e100
    and options.min_paths >= 2
    and 0.0 < options.max_angle <= 60.0
    and 0.0 <= (options.tolerance else (options.radius / 2.0)) <= 1e100
    and (if options.slack is some(slack) { 0.0 <= slack <= 1e100 })
    and 0.0 <= options.min_length <= 1e100
    and every path in paths {
      every spot in path {
        is_within(spot, 1e100) and is_within(spot, 1e14 * options.radius)
      }
    }
}

spec fn is_within(spot: Point, limit: F64) -> Bool {
  spot.x.abs() <= limit and spot.y.abs() <= limit
}

// The pieces lead from the path's first point to its last, and the legs share them out.
spec fn covers(journey: Journey, path: [Point]) -> Bool {
  cutting.lead_to(journey.pieces, path, path.size - 1)
    and journeys.share_out(journey.legs, journey.pieces, journey.pieces.size)
    and journeys.are_distinct(journey.legs)
    and journeys.are_measured(journey.legs, journey.pieces)
}

// Each piece stands for its part of the path, to the tolerance that the user chose.
spec fn are_faithful(pieces: [Piece], path: [Point], options: Options) -> Bool {
  every piece in pieces {
    cutting.stands_for(piece, path, options.tolerance else (options.radius / 2.0))
  }
}

// The corridor lists each path whose journey goes through it once, and lists no other.
spec fn lists_its_users(corridor: Corridor, number: Int, retold: [Journey]) -> Bool {
  (every i in 1..corridor.paths.size { corridor.paths[i - 1] < corridor.paths[i] })
    and (every path in corridor.paths { path < retold.size })
    and every path, journey in retold {
      corridor.paths.has(path) == journeys.visits(journey.legs, number)
    }
}

// Each piece of a leg in a corridor is near its center line.
spec fn stays_near(leg: Leg, pieces: [Piece], corridors: [Corridor], radius: F64) -> Bool {
  number = leg.corridor else return true
  number < corridors.size
    and leg.end_piece <= pieces.size
    and every i in leg.first_piece..leg.end_piece {
      network.is_beside(
        pieces[i],
        corridors[number].center_line,
        corridors[number].max_width,
        radius,
      )
    }
}

// Each piece of a leg in a corridor runs along it. It may run backward only if direction is
// ignored, and then the leg says so.
spec fn keeps_direction(
  leg: Leg,
  pieces: [Piece],
  corridors: [Corridor],
  options: Options,
) -> Bool {
  number = leg.corridor else return not leg.is_reversed
  number < corridors.size
    and (options.ignore_direction or not leg.is_reversed)
    and leg.end_piece <= pieces.size
    and every i in leg.first_piece..leg.end_piece {
      ruler.are_within_60(course(leg, pieces[i]), corridors[number].direction)
    }
}

// The piece's heading, which is turned around if its leg is told as reversed.
spec fn course(leg: Leg, piece: Piece) -> Point {
  if leg.is_reversed {
    ruler.way(piece.end, piece.start)
  } else {
    ruler.way(piece.start, piece.end)
  }
}

// If two legs are in one corridor, no piece of one goes the opposite way to a piece of the other.
spec fn never_oppose(a: Leg, a_pieces: [Piece], b: Leg, b_pieces: [Piece]) -> Bool {
  if a.corridor is none or a.corridor != b.corridor { return true }
  a.end_piece <= a_pieces.size
    and b.end_piece <= b_pieces.size
    and every i in a.first_piece..a.end_piece {
      every k in b.first_piece..b.end_piece {
        ruler.are_unopposed(course(a, a_pieces[i]), course(b, b_pieces[k]))
      }
    }
}

proof fn one_corridor_means_unopposed(
  a: Leg,
  a_pieces: [Piece],
  b: Leg,
  b_pieces: [Piece],
  corridors: [Corridor],
  options: Options,
) {
  require keeps_direction(a, a_pieces, corridors, options),
    keeps_direction(b, b_pieces, corridors, options)
  claim never_oppose(a, a_pieces, b, b_pieces)

  if a.corridor is some(number) and a.corridor == b.corridor {
    prove every i in a.first_piece..a.end_piece {
      every k in b.first_piece..b.end_piece {
        ruler.are_unopposed(course(a, a_pieces[i]), course(b, b_pieces[k]))
      }
    } by {
      ruler.one_axis_means_unopposed(
        course(a, a_pieces[i]),
        course(b, b_pieces[k]),
        corridors[number].direction,
      )
    }
  }
}
