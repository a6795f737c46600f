// Lanes side by side, and the paths that go between them.

import corridors { Findings, Options, Point }
import /src/shapes { through }

const usual = Options { radius: 10.0 }

// `count` paths along y = 0, and then as many along y = 15.
fn two_lanes(count: Size, length: Int) -> List<List<Point>> {
  [0, 15].flat_map(y => List.filled(count, through([(0, y), (length, y)])))
}

fn corridors_of(found: Findings, path: Size) -> List<Size> {
  found.journeys[path].legs.filter_map(leg => leg.corridor)
}

test "one path that changes lanes cuts neither" {
  changer = through([(0, 0), (450, 0), (550, 15), (1000, 15)])
  found = corridors.find(two_lanes(5, 1000) + [changer], usual)
  expect found.corridors.size == 2
  expect found.journeys[..10].all(journey => journey.legs.size == 1)

  (lower, upper) = (corridors_of(found, 0)[0], corridors_of(found, 5)[0])
  expect found.corridors[lower].paths == [0, 1, 2, 3, 4, 10]
  expect found.corridors[upper].paths == [5, 6, 7, 8, 9, 10]
  for (number, y) in [(lower, 0.0), (upper, 15.0)] {
    expect 990.0 <= found.corridors[number].length() <= 1010.0
    expect found.corridors[number].center_line.all(spot => spot.y.is_near(y, 3.0))
  }

  story = "{found.journeys[10]}".replace("solo, ", "")
  expect story == "corridor {lower}, corridor {upper}" and found.journeys[10].legs.size <= 3
}

test "four paths that change lanes at different places cut neither" {
  changers = [(300, 0), (700, 15), (1100, 0), (1500, 15)].map(((x, y)) => {
    through([(0, y), (x, y), (x + 100, 15 - y), (2000, 15 - y)])
  })

  found = corridors.find(two_lanes(18, 2000) + changers, usual)
  expect found.corridors.map(corridor => corridor.paths.size) == [22, 22]
  expect found.journeys[..36].all(journey => journey.legs.size == 1)
}

test "a path that runs between two lanes all the way makes them one corridor" {
  between = through([(0, 0), (1000, 0)]).map(spot => Point { x: spot.x, y: 7.5 })
  found = corridors.find(two_lanes(5, 1000) + [between], usual)
  expect found.corridors.map(corridor => corridor.paths.size) == [11]
}
