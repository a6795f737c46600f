// Chains corridors into routes.

import ./ends { End }
import ./joints
import ./links { Link, are_among }
import ./network { Corridor, have_lines }
import ./options { Options }

part proofs/routes

// A corridor's place in a route.
pub data Section {
  corridor: Size,
  // Whether the route runs against the corridor's center line, which takes `ignore_direction`.
  is_reversed: Bool,
}

fn Section.entry(self) -> End { End { line: @corridor, is_last: @is_reversed } }

fn Section.exit(self) -> End { @entry().opposite() }

fn Section.turned(self) -> Section { Section { ..self, is_reversed: not @is_reversed } }

// A chain of corridors that has no fork or merge inside it.
pub data Route {
  // Its corridors in order. It runs the way that the lowest-numbered one does.
  sections: List<Section>,
  // Whether it closes on itself. If so, it starts at its lowest-numbered corridor.
  is_ring: Bool,
  // Its center lines and the straight gaps between them, including the one that closes a ring.
  length: F64,
  // The paths that use any of its corridors, and those that use them all, in increasing order.
  paths: List<Size>,
  paths_using_all: List<Size>,
}

// Whether each of `count` corridors is in exactly one route, once, and the routes have nothing
// else.
pub spec fn share_out(routes: [Route], count: Int) -> Bool {
  opaque
  (every route in routes { is_chain_of(route.sections, count) })
    and every corridor in 0..count { routes.sum(route => times_in(route.sections, corridor)) == 1 }
}

spec fn is_chain_of(sections: [Section], count: Int) -> Bool {
  sections.size > 0 and every section in sections { section.corridor < count }
}

pub spec fn times_in(sections: [Section], corridor: Int) -> Int {
  sections.count(section => section.corridor == corridor)
}

// Whether enough paths go from each of the route's corridors to the next, and from a ring's last to
// its first. None is turned around unless direction is ignored.
pub spec fn is_traveled(route: Route, links: [Link], options: Options) -> Bool {
  opaque
  sections = route.sections
  sections.size > 0
    and (every section in sections { options.ignore_direction or not section.is_reversed })
    and (every i in 1..sections.size { leads_to(sections[i - 1], sections[i], links, options) })
    and (not route.is_ring or leads_to(sections[sections.size - 1], sections[0], links, options))
}

spec fn leads_to(a: Section, b: Section, links: [Link], options: Options) -> Bool {
  any link in links {
    link.paths.size >= options.min_paths
      and ((link.first == a.corridor and link.second == b.corridor)
        or (options.ignore_direction and link.first == b.corridor and link.second == a.corridor))
  }
}

// The routes are in the order of their lowest-numbered corridors.
pub fn routes_of(corridors: [Corridor], links: [Link], options: Options) -> List<Route> {
  proved require have_lines(corridors), are_among(links, corridors.size)
  claim share_out(result, corridors.size)
  claim every route in result { is_traveled(route, links, options) }

  mates = joints.mates_of(corridors, links, options)
  var routes = List<Route>(), is_placed = List.filled(corridors.size, false)
  for lowest in 0..corridors.size {
    invariant is_placed.size == corridors.size
      and every corridor in 0..lowest { is_placed[corridor] }

    // A corridor is in the routes once if it's been placed, and otherwise not at all.
    invariant every corridor, is_in in is_placed {
      routes.sum(route => times_in(route.sections, corridor)) == Int(is_in)
    }

    if is_placed[lowest] { continue }
    sections = chain_through(lowest, mates, edit is_placed)
    is_ring = mates.get(sections[sections.size - 1].exit()) == sections[0].entry()
    length = length_of(sections, is_ring, corridors)
    (paths, paths_using_all) = users_of(sections, corridors)
    route = Route { sections, is_ring, length, paths, paths_using_all }
    proof mated_means_traveled(route, mates, links, options)
    routes.push(route)
  }

  routes
}

// The number of the route that each of `count` corridors is in.
pub fn numbers_of(routes: [Route], count: Size) -> List<Size> {
  proved require share_out(routes, count)
  claim result.size == count
  claim every corridor, number in result {
    number < routes.size and times_in(routes[number].sections, corridor) > 0
  }

  var numbers = List<Size>.filled(count, 0)
  for number, route in routes {
    invariant numbers.size == count and every corridor, own in numbers {
      routes[..number].sum(earlier => times_in(earlier.sections, corridor)) == 0
        or (own < routes.size and times_in(routes[own].sections, corridor) > 0)
    }

    for section in route.sections { numbers[section.corridor] = number }
  }

  numbers
}

// The whole chain that a corridor is in, running the way that it does. Going forward first makes a
// ring start there, since nothing is then left behind it.
fn chain_through(
  corridor: Size,
  mates: Map<End, End>,
  edit is_placed: List<Bool>,
) -> List<Section> {
  proved require corridor < is_placed.size, not is_placed[corridor]
  proved require every _, end in mates { end.line < is_placed.size }
  claim is_chain_of(result, is_placed.size) and has_placed(result, old is_placed, is_placed)
  claim is_placed[corridor]
  claim every i in 1..result.size { are_mated(result[i - 1], result[i], mates) }
  claim if are_one_way(mates) {
    every section in result { not section.is_reversed }
  }

  start = Section { corridor, is_reversed: false }
  is_placed[corridor] = true
  ahead = follow(start, mates, edit is_placed)
  behind = follow(start.turned(), mates, edit is_placed)
  behind.reversed().map(section => section.turned()) + [start] + ahead
}

// Places and lists the sections that come after `start`.
fn follow(start: Section, mates: Map<End, End>, edit is_placed: List<Bool>) -> List<Section> {
  proved require every _, end in mates { end.line < is_placed.size }
  claim has_placed(result, old is_placed, is_placed)
  claim every i, section in result {
    are_mated(if i == 0 { start } else { result[i - 1] }, section, mates)
  }

  claim if are_one_way(mates) {
    every section in result { section.is_reversed == start.is_reversed }
  }

  var sections = List<Section>(), last = start
  while mates.get(last.exit()) is some(entry) and not is_placed[entry.line] {
    invariant last == if sections.size == 0 { start } else { sections[sections.size - 1] }

    is_placed[entry.line] = true
    last = Section { corridor: entry.line, is_reversed: entry.is_last }
    sections.push(last)
  }

  sections
}

// Whether the sections have just the corridors that have been placed since `before`, once each.
spec fn has_placed(sections: [Section], before: [Bool], after: [Bool]) -> Bool {
  after.size == before.size
    and (every section in sections { section.corridor < after.size })
    and every corridor, is_in in after {
      times_in(sections, corridor) == Int(is_in) - Int(before[corridor])
    }
}

spec fn are_mated(a: Section, b: Section, mates: Map<End, End>) -> Bool {
  mates.get(a.exit()) == b.entry() or mates.get(b.entry()) == a.exit()
}

// Whether each joint is between a last point and a first.
spec fn are_one_way(mates: Map<End, End>) -> Bool {
  every a, b in mates { a.is_last != b.is_last }
}

fn length_of(sections: [Section], is_ring: Bool, corridors: [Corridor]) -> F64 {
  proved require is_chain_of(sections, corridors.size), have_lines(corridors)

  var length = 0.0
  for i, section in sections {
    length += corridors[section.corridor].length()
    if is_ring or i + 1 < sections.size {
      length += joints.gap(section.exit(), sections[(i + 1) % sections.size].entry(), corridors)
    }
  }

  length
}

// The paths that use any of the sections, and those that use them all.
fn users_of(sections: [Section], corridors: [Corridor]) -> (List<Size>, List<Size>) {
  proved require is_chain_of(sections, corridors.size)

  uses = sections.flat_map(section => copy corridors[section.corridor].paths[..]).sorted()

  // A corridor lists a path once, so each run has an item for each corridor that its path uses.
  var of_any = List<Size>(), of_all = List<Size>()
  for run in uses.chunks_by(path => path) {
    of_any.push(run[0])
    if run.size == sections.size { of_all.push(run[0]) }
  }

  (of_any, of_all)
}
