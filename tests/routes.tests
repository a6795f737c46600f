// How corridors are chained into routes.

import corridors { Findings, Options }
import /src/plane { line_length, point }
import ./helpers { Paths, arc, compass, copies, either_way, route_lengths, toward, usual }
import ./scenes

// Names each route's corridors by their directions, and sorts by those.
fn routes_in(paths: Paths, options: Options = usual) -> List<Text> {
  found = corridors.find(paths, options)
  found.routes
    .map(route => {
      ways = route.sections.map(section => "{compass(found, section.corridor)}").join(" ")
      "{ways}: {route.length.round_to(6)}{if route.is_ring { ", a ring" } else { "" }}"
    })
    .sorted()
}

test "a corner is one route" {
  expect routes_in(scenes.corner()) == ["east north: 600"]
  route = corridors.find(scenes.corner(), usual).routes[0]
  expect route.paths == [0, 1, 2] and route.paths_using_all == [0, 1, 2]
}

test "if direction is ignored, both ways count toward a joint" {
  expect route_lengths(corridors.find(scenes.corner_both_ways(), either_way)) == [600.0]
}

test "a route stops at a fork and at a merge" {
  expect routes_in(scenes.fork()) == ["east: 300", "north: 300", "south: 300"]
  expect routes_in(scenes.fork().map(path => path.reversed()))
    == ["north: 300", "south: 300", "west: 300"]
}

test "a branch from the middle of a road isn't joined to it" {
  expect routes_in(scenes.road() + scenes.corner()) == ["east: 600", "north: 300"]
}

test "a route carries on past a branch that too few paths take" {
  branch = copies(2, [(0, 0), (300, 0), (300, -300)]) + copies(1, [(300, 0), (300, -300)])
  expect routes_in(scenes.corner() + branch) == ["east north: 600", "south: 300"]

  route = corridors.find(scenes.corner() + branch, usual).routes[0]
  expect route.paths == [0, 1, 2, 3, 4] and route.paths_using_all == [0, 1, 2]
}

test "a road with rests beside it is one route" {
  expect routes_in(scenes.road_with_rests()) == ["east: 600"]
}

test "one path can't join two corridors, however many trips it makes" {
  expect routes_in(scenes.two_roads_and_a_patrol()) == ["east: 300", "north: 300"]
}

test "a square is a ring only if paths go through all of its corners" {
  [ring] = corridors.find(scenes.square(2), usual).routes else panic("expected one route")
  expect ring.is_ring and ring.sections.size == 4 and ring.sections[0].corridor == 0
  expect ring.length.round_to(6) == 1200.0

  expect routes_in(scenes.square(1)) == ["east north west south: 1200"]
}

test "a loop with a way into it is no ring" {
  way_in = copies(3, [(0, -300), (0, 0), (300, 0)])
  expect routes_in(scenes.square(2) + way_in) == ["east north west south: 1200", "north: 300"]
}

test "a winding river is one route, whichever of its corridors is the busiest" {
  river = List.filled_by(200, i => point(10.0 * F64(i), 150.0 * (F64(i) / 8.0).sin()))
  ferries = List.filled(2, copy river[each(0, 90, 180)..][..20])
  found = corridors.find(List.filled(3, river) + ferries, each(usual, either_way))
  expect found.corridors.size > 5 and found.routes.size == 1
  expect found.routes[0].sections.map(section => section.corridor)
    == found.journeys[0].legs.filter_map(leg => leg.corridor)
}

test "a round ring's length has every gap between its center lines" {
  found = corridors.find([100.0, 104.0, 108.0].map(size => arc(size, 720)), usual)
  [ring] = found.routes else panic("expected one route")
  line = ring.sections.flat_map(section => copy found.corridors[section.corridor].center_line[..])
  expect ring.is_ring and ring.length.is_near(line_length(line + [line[0]]), 1e-9)
}

test "going out and back is two routes, or one if direction is ignored" {
  expect routes_in(scenes.out_and_back()) == ["east: 300", "west: 300"]
  expect route_lengths(corridors.find(scenes.out_and_back(), either_way)) == [300.0]
}

test "a turn of up to 150 degrees is joined" {
  (degrees, count) = each((149.9, 1), (150.0, 1), (150.1, 2))
  start = F64(each(0, 17, 200)).to_radians()
  (before, after) = (toward(start), toward(start + degrees.to_radians()))
  paths = Paths.filled(3, [before * -300.0, point(0.0, 0.0), after * 300.0])
  expect corridors.find(paths, usual).routes.size == count
}

test "paths that go nowhere make no routes" { expect routes_in(scenes.going_nowhere()).is_empty() }

test "thousands of corridors in a row are one route, and one stage" {
  stairs = List.filled_by(5001, i => (60 * ((i + 1) / 2), 60 * (i / 2)))
  found = corridors.find(copies(3, stairs), each(usual, either_way))
  expect found.corridors.size == 5000 and route_lengths(found) == [300_000.0]
  expect found.journeys.all(journey => journey.stages.size == 1)
}
