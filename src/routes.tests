import /tests/helpers { either_way, usual }
import ./plane { point }

fn straight(x0: F64, y0: F64, x1: F64, y1: F64) -> Corridor {
  (start, end) = (point(x0, y0), point(x1, y1))
  Corridor {
    center_line: [start, end],
    width: 0.0,
    max_width: 0.0,
    direction: plane.heading(start, end),
    paths: [0, 1, 2],
  }
}

fn busy(pairs: [(Size, Size)]) -> List<Link> {
  pairs.map(((first, second)) => Link { first, second, paths: [0, 1, 2], trips: 3 })
}

fn chains(routes: [Route]) -> List<List<(Size, Bool)>> {
  routes.map(route => route.sections.map(section => (section.corridor, section.is_reversed)))
}

test "ends are joined up to exactly the slack apart, and the gap counts toward the length" {
  roads = [straight(0.0, 0.0, 100.0, 0.0), straight(124.0, 32.0, 224.0, 32.0)]
  options = each(usual, either_way)
  expect routes_of(roads, busy([(0, 1)]), options).map(route => route.length) == [240.0]
  expect routes_of(roads, busy([(0, 1)]), Options { ..options, slack: 39.999 }).size == 2
}

test "a route runs the way of its lowest corridor, and turns the others around to suit" {
  roads = [
    straight(200.0, 0.0, 100.0, 0.0),
    straight(0.0, 0.0, 95.0, 0.0),
    straight(400.0, 0.0, 300.0, 0.0),
    straight(207.0, 0.0, 300.0, 0.0),
  ]

  routes = routes_of(roads, busy([(0, 1), (0, 3), (2, 3)]), either_way)
  expect chains(routes) == [[(2, false), (3, true), (0, false), (1, true)]]
  expect routes[0].length == 400.0 and not routes[0].is_ring
}

test "a ring starts at its lowest corridor, and its length has the gap that closes it" {
  sides = [
    straight(0.0, 0.0, 400.0, 0.0),
    straight(0.0, 300.0, 0.0, 7.0),
    straight(400.0, 0.0, 0.0, 300.0),
  ]
  routes = routes_of(sides, busy([(0, 2), (1, 0), (2, 1)]), usual)
  expect chains(routes) == [[(0, false), (2, false), (1, false)]]
  expect routes[0].length == 1200.0 and routes[0].is_ring
}

test "two corridors can be a ring" {
  halves = [straight(0.0, 0.0, 20.0, 0.0), straight(20.0, 0.0, 20.0, 20.0)]
  routes = routes_of(halves, busy([(0, 1), (1, 0)]), usual)
  expect chains(routes) == [[(0, false), (1, false)]] and routes[0].is_ring
}

test "of ends that are equally close, the lower corridor's last point is joined" {
  sides = [straight(0.0, 0.0, 100.0, 0.0), straight(0.0, 20.0, 100.0, 20.0)]
  expect chains(routes_of(sides, busy([(0, 1)]), either_way)) == [[(0, false), (1, true)]]
}

test "opposite corridors are joined only if direction is ignored" {
  hairpin = [straight(0.0, 0.0, 100.0, 0.0), straight(100.0, 20.0, 0.0, 30.0)]
  expect chains(routes_of(hairpin, busy([(0, 1)]), usual)) == [[(0, false)], [(1, false)]]
  expect chains(routes_of(hairpin, busy([(0, 1)]), either_way)) == [[(0, false), (1, false)]]
}
