// Decides which corridors stay when short routes are left out.

import ./convoys
import ./network { Corridor }
import ./options { Options }
import ./plane { Point }
import ./routes { Route }

// Whether each corridor stays. It does if its route is long enough. It also does if a convoy uses
// it, since paths with just the same points mustn't be solo.
pub fn which_stay(
  corridors: [Corridor],
  chains: [Route],
  paths: [List<Point>],
  options: Options,
) -> List<Bool> {
  proved require routes.share_out(chains, corridors.size)
  proved require every corridor in corridors {
    every path in corridor.paths { path < paths.size }
  }

  claim result.size == corridors.size

  route_numbers = routes.numbers_of(chains, corridors.size)
  is_in_convoy = convoys.members(paths, options.min_paths)
  List.filled_by(corridors.size, number => {
    chains[route_numbers[number]].length >= options.min_length
      or corridors[number].paths.any(path => is_in_convoy[path])
  })
}
