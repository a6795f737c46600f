// Decides which corridors stay when short routes are left out.

import ./convoys
import ./network { Corridor }
import ./options { Options }
import ./plane { Point }
import ./routes { Route }

// Whether each of `kept` is one of `all`, and they have every corridor of each long enough route.
pub spec fn keep_the_long(
  kept: [Corridor],
  all: [Corridor],
  chains: [Route],
  min_length: F64,
) -> Bool {
  opaque
  (every corridor in kept { is_among(corridor, all) }) and every route in chains {
    if route.length >= min_length {
      every section in route.sections {
        section.corridor < all.size and is_among(all[section.corridor], kept)
      }
    }
  }
}

spec fn is_among(corridor: Corridor, corridors: [Corridor]) -> Bool {
  any other in corridors { identical(other, corridor) }
}

// The numbers of the corridors that stay. One does if its route is long enough. It also does if a
// convoy uses it, since paths with just the same points mustn't be solo.
pub fn survivors(
  corridors: [Corridor],
  chains: [Route],
  paths: [List<Point>],
  options: Options,
) -> List<Size> {
  proved require routes.share_out(chains, corridors.size)
  proved require every corridor in corridors {
    every path in corridor.paths { path < paths.size }
  }

  claim network.are_ascending(result, corridors.size)
  claim every route in chains {
    if route.length >= options.min_length {
      every section in route.sections { result.has(section.corridor) }
    }
  }

  is_long = in_long_routes(chains, corridors.size, options.min_length)
  is_in_convoy = convoys.members(paths, options.min_paths)
  var numbers = List<Size>()
  for number, corridor in corridors {
    invariant network.are_ascending(numbers, number)
    invariant every earlier in 0..number {
      if is_long[earlier] { numbers.has(earlier) }
    }

    if is_long[number] or corridor.paths.any(path => is_in_convoy[path]) { numbers.push(number) }
  }

  numbers
}

// Whether each of `count` corridors is in a route that's long enough.
fn in_long_routes(chains: [Route], count: Size, min_length: F64) -> List<Bool> {
  proved require routes.share_out(chains, count)
  claim result.size == count
  claim every route in chains {
    if route.length >= min_length {
      every section in route.sections { section.corridor < count and result[section.corridor] }
    }
  }

  var is_long = List.filled(count, false)
  for route in chains {
    if route.length >= min_length {
      for section in route.sections { is_long[section.corridor] = true }
    }
  }

  is_long
}
