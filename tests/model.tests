// Works out links in the slowest, plainest way, from the corridors and legs that a user sees, and
// compares them with the answer on random traffic. It shares no code with the package.

import corridors { Findings, Journey, Link, Options }
import random
import ./traffic { Kind, some_options, some_paths }

// The slack has its default half of the time.
fn options_with_slack(seed: Int) -> Options {
  var rng = random.new(seed ^ 1), options = some_options(seed)
  if rng.chance(0.5) { options.slack = [0.0, 5.0, 10.0, 20.0, 1e100][rng.below(5)] }
  options
}

fn slack(options: Options) -> F64 { options.slack else (4.0 * options.radius) }

fn is_pause(journey: Journey, at: Int, options: Options) -> Bool {
  leg = journey.legs[at]
  pieces = journey.pieces[leg.first_piece..leg.end_piece]
  leg.corridor is none
    and journey.legs.size > 1
    and pieces.all(piece => (piece.end - pieces[0].start).length() <= slack(options))
}

fn count_trips(journey: Journey, first: Size, second: Size, options: Options) -> Int {
  var stops = List<Size?>()
  for at, leg in journey.legs {
    if not is_pause(journey, at, options) { stops.push(leg.corridor) }
  }

  var count = 0
  for i in 1..stops.size {
    if stops[i - 1] == first and stops[i] == second { count += 1 }
    if options.ignore_direction and stops[i - 1] == second and stops[i] == first { count += 1 }
  }

  count
}

fn plain_links(found: Findings, options: Options) -> List<Link> {
  var links = List<Link>()
  for first in 0..found.corridors.size {
    for second in 0..found.corridors.size {
      if first == second or (options.ignore_direction and first > second) { continue }
      counts = found.journeys.map(journey => count_trips(journey, first, second, options))
      paths = List<Size>.filled_by(counts.size, path => path).filter(path => counts[path] > 0)
      if not paths.is_empty() {
        links.push(Link { first, second, paths, trips: counts.sum() })
      }
    }
  }

  links
}

test "the links are those that trying every pair of corridors gives" (seed: Int, kind: Kind) {
  options = options_with_slack(seed)
  found = corridors.find(some_paths(seed, kind), options)
  expect found.links == plain_links(found, options)
}
