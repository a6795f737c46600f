// Chains corridors into routes.

import ./joints { End }
import ./links { Link }
import ./network { Corridor }
import ./options { Options }

// A corridor's place in a route.
pub data Section {
  corridor: Size,
  // Whether the route runs against the corridor's center line, which takes `ignore_direction`.
  is_reversed: Bool,
}

fn Section.entry(self) -> End { End { corridor: @corridor, is_last: @is_reversed } }

fn Section.exit(self) -> End { @entry().opposite() }

fn Section.turned(self) -> Section { Section { ..self, is_reversed: not @is_reversed } }

// A chain of corridors that has no fork or merge inside it.
pub data Route {
  // Its corridors in order. It runs the way that the lowest-numbered one does.
  sections: List<Section>,
  // Whether it closes on itself. If so, it starts at its lowest-numbered corridor.
  is_ring: Bool,
  // Its center lines and the straight gaps between them, including the one that closes a ring.
  length: F64,
  // The paths that use any of its corridors, and those that use them all, in increasing order.
  paths: List<Size>,
  paths_using_all: List<Size>,
}

// The routes are in the order of their lowest-numbered corridors.
pub fn routes_of(corridors: [Corridor], links: [Link], options: Options) -> List<Route> {
  proved require joints.have_lines(corridors)
  proved require every link in links {
    link.first < corridors.size and link.second < corridors.size
  }

  mates = joints.mates_of(corridors, links, options)
  var routes = List<Route>(), is_placed = List.filled(corridors.size, false)
  for lowest in 0..corridors.size {
    if is_placed[lowest] { continue }
    sections = chain_through(lowest, mates, edit is_placed)
    is_ring = mates.get(sections[sections.size - 1].exit()) == sections[0].entry()
    length = length_of(sections, is_ring, corridors)
    (paths, paths_using_all) = users_of(sections, corridors)
    routes.push(Route { sections, is_ring, length, paths, paths_using_all })
  }

  routes
}

// The number of the route that each of `count` corridors is in.
pub fn numbers_of(routes: [Route], count: Size) -> List<Size> {
  var numbers = List<Size>.filled(count, 0)
  for number, route in routes {
    for section in route.sections { numbers[section.corridor] = number }
  }

  numbers
}

// The whole chain that a corridor is in, running the way that it does. Going forward first makes a
// ring start there, since nothing is then left behind it.
fn chain_through(
  corridor: Size,
  mates: Map<End, End>,
  edit is_placed: List<Bool>,
) -> List<Section> {
  start = Section { corridor, is_reversed: false }
  is_placed[corridor] = true
  ahead = follow(start, mates, edit is_placed)
  behind = follow(start.turned(), mates, edit is_placed)
  behind.reversed().map(section => section.turned()) + [start] + ahead
}

// Places and lists the sections that come after `start`.
fn follow(start: Section, mates: Map<End, End>, edit is_placed: List<Bool>) -> List<Section> {
  var sections = List<Section>(), last = start
  while mates.get(last.exit()) is some(entry) and not is_placed[entry.corridor] {
    is_placed[entry.corridor] = true
    last = Section { corridor: entry.corridor, is_reversed: entry.is_last }
    sections.push(last)
  }

  sections
}

fn length_of(sections: [Section], is_ring: Bool, corridors: [Corridor]) -> F64 {
  var length = 0.0
  for i, section in sections {
    length += corridors[section.corridor].length()
    if is_ring or i + 1 < sections.size {
      length += joints.gap(section.exit(), sections[(i + 1) % sections.size].entry(), corridors)
    }
  }

  length
}

// The paths that use any of the sections, and those that use them all.
fn users_of(sections: [Section], corridors: [Corridor]) -> (List<Size>, List<Size>) {
  uses = sections.flat_map(section => copy corridors[section.corridor].paths[..]).sorted()

  // A corridor lists a path once, so each run has an item for each corridor that its path uses.
  var of_any = List<Size>(), of_all = List<Size>()
  for run in uses.chunks_by(path => path) {
    of_any.push(run[0])
    if run.size == sections.size { of_all.push(run[0]) }
  }

  (of_any, of_all)
}
