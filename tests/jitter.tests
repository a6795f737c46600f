// Roads whose paths wobble.

import corridors { Options, Point }
import /src/plane { point }
import /src/shapes { through }

const usual = Options { radius: 10.0 }

// Paths along one road, whose points are each off by a whole number up to `most`.
fn jittery_road(seed: Int, count: Size, most: Int) -> List<List<Point>> {
  var state = seed
  List.filled_by(count, _ => List.filled_by(126, i => {
    x = 8 * i + draw(edit state, most)
    point(F64(x), F64(draw(edit state, most)))
  }))
}

fn draw(edit state: Int, most: Int) -> Int {
  state = state * 16807 % 2147483647
  state % (2 * most + 1) - most
}

test "one road with jitter is one corridor" {
  (seed, count, most) = each((2, 20, 5), (1, 50, 4))
  found = corridors.find(jittery_road(seed, count, most), usual)
  expect found.corridors.map(corridor => corridor.paths.size) == [count]
  expect 990.0 <= found.corridors[0].length() <= 1020.0
}

test "paths that take just the same step across a road aren't solo" {
  road = List.filled(10, through([(0, 4), (1000, 4)]))
  convoy = List.filled(3, through([(0, 0), (500, 0), (500, 8), (1000, 8)]))
  for journey in corridors.find(road + convoy, Options { ..usual, tolerance: 1.0 }).journeys {
    expect journey.legs.all(leg => leg.corridor is not none)
  }
}
